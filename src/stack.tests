fn stack_of(items: [Int]) -> Stack<Int> {
  var stack: Stack<Int> = :empty
  for item in items { stack = stack.pushed(item) }
  stack
}

test "two stacks can be joined, and split again" (lower: List<Int>, upper: List<Int>) {
  joined = stack_of(upper).on_top_of(stack_of(lower))
  expect joined == stack_of(lower + upper) and joined.size() == lower.size + upper.size
  expect joined.split(upper.size) == (stack_of(lower), upper)
  expect joined.split(joined.size() + 1) is none
}

test "a deep stack can be joined and dropped" {
  expect stack_of(List.filled(1_000_000, 0)).on_top_of(stack_of([1])).size() == 1_000_001
}
