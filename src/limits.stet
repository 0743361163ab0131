// What one connection's renders may use. Tests pass smaller numbers.

pub data Limits {
  // A render fails once it has taken this many steps, counted in reading order.
  max_steps: Int = 10_000_000,

  // A render that holds this many pieces is full, and only works ahead near its front. That can
  // take it to four times as many (see render_ahead.stet).
  pieces_when_full: Int = 8192,

  // A weight is an estimate of memory, in bytes. Renders stop working ahead once they weigh half of
  // this together, and one that takes them past all of it fails.
  max_weight: Int = 256 << 20,

  // A batch render waits while this many are running, or the connection is at least half full.
  max_batch_running: Int = 100,

  // This many batch renders may wait their turn, and their request lines may come to this size.
  max_waiting: Int = 100_000,
  max_waiting_bytes: Int = 128 << 20,

  // An application may send this much before it reads anything.
  max_unread_input: Size = 32 << 20,

  // Requests are acted on while up to this many bytes of messages wait to be written. That's room
  // for the failures of all the renders that fit in `max_unread_input`.
  max_unsent: Int = 96 << 20,
}
