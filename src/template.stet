// A parsed template. Its blocks are shared, since many places in a render may be waiting to run
// one.
import ./operator { Operator }
import ./value { Value }

// `weight` estimates the memory that the block holds, in bytes.
pub data Template { block: Block, weight: Int }

pub type Block = Frozen<List<Node>>

pub data Node { line: Int, action: Action }

pub type Action =
  | text(Frozen<Text>)
  | print(Expression)
  | choose(Frozen<Choice>)
  | repeat(Frozen<Loop>)
  | bind(Alias, body: Block)
  | include(name: Expression)

// `for position, item in list`, where the position is optional. `otherwise` is for an empty list.
pub data LoopHeader { position: Frozen<Text>?, item: Frozen<Text>, list: Expression }
pub data Loop { header: LoopHeader, body: Block, otherwise: Block }

// `with name = expression`
pub data Alias { name: Frozen<Text>, expression: Expression }

// The first branch whose condition holds is taken, and `otherwise` if none does.
pub data Choice { branches: List<Branch>, otherwise: Block }
pub data Branch { line: Int, condition: Expression, body: Block }

// Anything that comes to a value. The parser only allows a comparison, a `not` or a junction where
// a test may stand.
pub type Expression =
  | constant(Value)
  | name(Frozen<Text>)
  | path(Frozen<Path>)
  | operation(Frozen<Operation>)
  | junction(Frozen<Junction>)
  | sum(Frozen<Sum>)

// `customer(order.buyer).name` starts at `order`, takes the field `buyer`, looks that up as the key
// of a `customer`, and takes the field `name`.
pub data Path { start: Expression, steps: List<Step> }
pub type Step = field(Text) | lookup(Text)

pub data Operation { operator: Operator, operands: List<Expression> }
  where operands.size == operator.arity()

// An `or` is decided by a left side that's true, and an `and` by one that's false. It comes to the
// value of the side that decides it.
pub data Junction { left: Expression, right: Expression, decided_by: Bool }

// `sum(amount for item in list if condition)`. With no `if`, the condition is the constant true.
pub data Sum { amount: Expression, item: Frozen<Text>, list: Expression, condition: Expression }

pub fn Expression.is_test(self) -> Bool {
  match self {
    :constant(_) | :name(_) | :path(_) | :sum(_) => false
    :operation(operation) => operation.operator.is_test()
    :junction(_) => true
  }
}
