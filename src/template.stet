// A parsed template. Its blocks are shared, since many places in a render may be waiting to run
// one.
import ./value { Value }

// `weight` estimates the memory that the block holds, in bytes.
pub data Template { block: Block, weight: Int }

pub type Block = Frozen<List<Node>>

pub data Node { line: Int, action: Action }

pub type Action =
  | text(Frozen<Text>)
  | print(Path)
  | choose(Frozen<Choice>)
  | repeat(Frozen<Loop>)
  | bind(Alias, body: Block)
  | include(name: Path)

// `for position, item in list`, where the position is optional. `otherwise` is for an empty list.
pub data LoopHeader { position: Frozen<Text>?, item: Frozen<Text>, list: Path }
pub data Loop { header: LoopHeader, body: Block, otherwise: Block }

// `with name = path`
pub data Alias { name: Frozen<Text>, path: Frozen<Path> }

// The first branch whose condition holds is taken, and `otherwise` if none does.
pub data Choice { branches: List<Branch>, otherwise: Block }
pub data Branch { line: Int, condition: Condition, body: Block }

pub type Condition =
  | is_set(Path)
  | compare(Path, Comparison, Path)
  | negation(Condition)
  | both(Condition, Condition)
  | either(Condition, Condition)

// A longer symbol comes before one that it starts with, since the parser tries them in order.
pub table Comparison | symbol: Str {
  equal              | "=="
  unequal            | "!="
  at_most            | "<="
  at_least           | ">="
  less               | "<"
  greater            | ">"
}

// Leads to a value. `customer(order.buyer).name` starts at `order`, takes the field `buyer`, looks
// that up as the key of a `customer`, and takes the field `name`.
pub data Path { start: Start, steps: List<Step> }

pub type Start = constant(Value) | name(Text)
pub type Step = field(Text) | lookup(Text)
