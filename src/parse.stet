// Builds a template's blocks from its tags.
import ./tags { SyntaxError }
import ./template { Action, Block, Node }

pub fn parse(source: Str) -> Block fails SyntaxError {
  var nodes = List<Node>()
  for token in take tags.split(source) {
    action: Action = match token.tag {
      :comment => continue
      :text(text) => :text(Frozen.of(text))
      :print(path) => :print(path)
    }

    nodes.push(Node { line: token.line, action })
  }

  Frozen.of(nodes)
}
