// A parsed template. Its blocks are shared, since many places in a render may be waiting to run
// one.
import ./value { Value }

pub type Block = Frozen<List<Node>>

pub data Node { line: Int, action: Action }

pub type Action = text(Frozen<Text>) | print(Path)

// Leads to a value. `customer(order.buyer).name` starts at `order`, takes the field `buyer`, looks
// that up as the key of a `customer`, and takes the field `name`.
pub data Path { start: Start, steps: List<Step> }

pub type Start = constant(Value) | name(Text)
pub type Step = field(Text) | lookup(Text)
