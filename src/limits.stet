// What one connection's renders may use. Tests pass smaller numbers.

pub data Limits {
  // A render fails once it has taken this many steps, counted in reading order.
  max_steps: Int = 10_000_000,

  // A render stops working ahead of a hole while it holds this many pieces.
  max_pieces: Int = 8192,
}
