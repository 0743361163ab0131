// The fragments that a place in a document is inside, from the outermost in.

pub type Includes { pub readonly names: Frozen<List<Frozen<Text>>> }
  // No fragment is ever rendered inside itself.
  claim every later in 0..@names.size {
    every earlier in 0..later { @names[earlier] != @names[later] }
  }

// Fragments that include each other in turn, ending with the first one again.
pub data IncludeLoop { names: List<Frozen<Text>> }

pub fn IncludeLoop.texts(self) -> List<Text> { @names.map(name => name.value) }

pub fn Includes.new() -> Includes { Includes { names: Frozen.of(List<Frozen<Text>>()) } }

// Returns none for the template that the render began with.
pub fn Includes.innermost(self) -> Frozen<Text>? { @names.last() }

pub fn Includes.enter(self, name: Frozen<Text>) -> Includes fails IncludeLoop {
  claim fails == @names.has(name)
  claim if succeeds { result.names.value == @names.value + [name] }

  // What's reported is the whole loop, and none of the fragments that only led to it.
  claim if fails found {
    any at in 0..@names.size { @names[at] == name and found.names == @names[at..] + [name] }
  }

  if @names.find(name) is some(at) { fail IncludeLoop { names: @names[at..] + [name] } }
  Includes { names: Frozen.of(@names.value + [name]) }
}
