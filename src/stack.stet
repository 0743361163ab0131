// A stack that shares its items with its copies, so that copying one takes no time however deep it
// is.

pub type Stack<T: Copy + Owned> = empty | layer(Frozen<Layer<T>>)

pub type Layer<T: Copy + Owned> { item: T, below: Stack<T>, size: Size }

// From the bottom up.
pub spec fn Stack.items(self) -> [T] {
  :layer(layer) = self else return []
  layer.below.items() + [layer.item]
}

pub fn Stack.size(self) -> Size {
  if self is :layer(layer) { layer.size } else { 0 }
}

pub fn Stack.pushed(take self, take item: T) -> Stack<T> {
  claim identical(result.items(), (old self).items() + [old item])

  size = @size() + 1
  :layer(Frozen.of(Layer { item, below: self, size }))
}

// Returns what's below the top item, and that item.
pub fn Stack.popped(self) -> (Stack<T>, T)? {
  claim (result is none) == @items().is_empty()
  claim if result is some((below, top)) { identical(@items(), below.items() + [top]) }

  :layer(layer) = self else return none
  (layer.below, layer.item)
}

// Like `popped`, for the top `count` items, which come lowest first.
pub fn Stack.split(self, count: Size) -> (Stack<T>, List<T>)? {
  claim (result is none) == (@items().size < count)
  claim if result is some((below, top)) {
    top.size == count and identical(@items(), below.items() + top)
  }

  if count == 0 { return (self, []) }
  (rest, last) = try @popped()
  (below, others) = try rest.split(count - 1)
  (below, others + [last])
}

// Takes time in proportion to this stack's size, and not to that of `below`.
pub fn Stack.on_top_of(self, below: Stack<T>) -> Stack<T> {
  claim identical(result.items(), below.items() + @items())

  var rest = self, lifted = List<T>()
  while rest.popped() is some((lower, item)) {
    invariant identical(rest.items() + lifted.reversed(), @items())

    lifted.push(item)
    rest = lower
  }

  var joined = below
  while lifted.pop() is some(item) {
    invariant identical(joined.items() + lifted.reversed(), below.items() + @items())

    joined = joined.pushed(item)
  }

  joined
}
