// Builds a template's blocks from its tags.
import ./tags { SyntaxError, Token }
import ./template { Action, Block, Branch, Choice, Expression, Loop, LoopHeader, Node, Template }
import ./weights

// This is for the blocks of one template. `job.max_nesting` is for a render, across its fragments.
const max_block_depth = 32

// The tokens that haven't been used, with the next one at the end.
type Parser { tokens: List<Token> }

pub fn parse(source: Str) -> Template fails SyntaxError {
  var parser = Parser { tokens: tags.split(source) }
  weight = parser.tokens.sum(token => weight_of(token))
  parser.tokens.reverse()
  (block, closer) = parser.block(0)
  if closer is some(token) {
    fail SyntaxError { line: token.line, message: "no block is open here" }
  }

  Template { block, weight }
}

fn weight_of(token: Token) -> Int {
  expression = match token.tag {
    :comment => return 0
    :text(_) => return weights.text_node + token.size
    :otherwise | :end => return weights.tag_byte * token.size
    :print(inside) | :include(inside) | :open_if(inside) | :else_if(inside) => inside
    :open_for(header) => header.list
    :open_with(alias) => alias.expression
  }

  weights.tag_byte * token.size + weights.operation * arithmetic_count(expression)
}

fn arithmetic_count(expression: Expression) -> Int {
  match expression {
    :constant(_) | :name(_) => 0
    :path(path) => arithmetic_count(path.start)
    :junction(junction) => arithmetic_count(junction.left) + arithmetic_count(junction.right)
    :sum(sum) => 1 + [sum.amount, sum.list, sum.condition].sum(part => arithmetic_count(part))
    :operation(operation) =>
      Int(not expression.is_test()) + operation.operands.sum(operand => arithmetic_count(operand))
  }
}

// Returns the nodes up to an `else` or an `end`, and that tag unless the template ended first.
fn Parser.block(edit self, depth: Int) -> (Block, Token?) fails SyntaxError {
  var nodes = List<Node>()
  while @tokens.pop() is some(token) {
    line = token.line
    action: Action = match token.tag {
      :comment => continue
      :text(text) => :text(Frozen.of(text))
      :print(printed) => :print(printed)
      :include(name) => :include(name)
      // allow(may-not-terminate): each level uses a token, and `body` stops at max_block_depth
      :open_if(condition) => :choose(Frozen.of(@choice(condition, line, depth)))
      :open_for(header) => :repeat(Frozen.of(@for_loop(header, line, depth)))
      :open_with(alias) => :bind(alias, @last_body(line, depth))
      :else_if(_) | :otherwise | :end => return (Frozen.of(nodes), token)
    }

    nodes.push(Node { line, action })
  }

  (Frozen.of(nodes), none)
}

// Returns the inside of a block that opened on `line`, and the tag that comes after it.
fn Parser.body(edit self, line: Int, depth: Int) -> (Block, Token) fails SyntaxError {
  if depth >= max_block_depth {
    fail SyntaxError { line, message: "blocks are nested more than {max_block_depth} deep" }
  }

  (block, closer) = @block(depth + 1)
  (block, closer else fail SyntaxError { line, message: "this block has no end" })
}

// Like `body`, for one that only an `end` may follow.
fn Parser.last_body(edit self, line: Int, depth: Int) -> Block fails SyntaxError {
  (block, closer) = @body(line, depth)
  if closer.tag is not :end {
    fail SyntaxError { line: closer.line, message: "expected `end`" }
  }

  block
}

fn Parser.choice(edit self, first: Expression, first_line: Int, depth: Int) -> Choice
    fails SyntaxError {
  var branches = List<Branch>(), condition = first, line = first_line
  loop {
    (body, closer) = @body(first_line, depth)
    branches.push(Branch { line, condition, body })
    match closer.tag {
      :else_if(next) => {
        condition = next
        line = closer.line
      }
      :otherwise => return Choice { branches, otherwise: @last_body(first_line, depth) }
      else => return Choice { branches, otherwise: empty_block() }
    }
  }
}

fn Parser.for_loop(edit self, header: LoopHeader, line: Int, depth: Int) -> Loop fails SyntaxError {
  (body, closer) = @body(line, depth)
  match closer.tag {
    :otherwise => Loop { header, body, otherwise: @last_body(line, depth) }
    :end => Loop { header, body, otherwise: empty_block() }
    else => fail SyntaxError { line: closer.line, message: "expected `else` or `end`" }
  }
}

fn empty_block() -> Block { Frozen.of(List<Node>()) }
