// Whose turn is next on a connection. The two tables here are the whole of that order: the first
// chooses between requests and rendering, and the second between the batch and the other renders.
//
// The batch is *held* right after a request that more of its kind may follow, such as one of its
// own lines. `Command.holds_batch_back` says which those are.

pub type Action = start_waiting | request | request_then_turn | turn | end_round

// What a round does next.
// - A batch render that can start comes first, since a request might use up its room. No turn
//   follows it, or a batch of short renders would never let a request in.
// - Requests and turns alternate, so that a flood of one doesn't hold up the other.
// - While messages are backed up, requests are still acted on, but no render has a turn.
// - If the batch is held and there's no request, the round ends, since more may have arrived.
pub table next_action(
  can_start_waiting: Bool,
  has_request: Bool,
  is_backed_up: Bool,
  is_batch_held: Bool,
) -> Action {
  true  | _     | _     | _     => :start_waiting
  false | true  | false | _     => :request_then_turn
  false | true  | true  | _     => :request
  false | false | false | false => :turn
  false | false | _     | _     => :end_round
}

// The batch has a queue of its own, so that no other render waits for all of the batch's turns.
pub type Lane = batch | others

// The lanes alternate while both can go.
table next_lane(can_batch_go: Bool, can_others_go: Bool, last_lane: Lane) -> Lane {
  true  | true  | :others => :batch
  true  | true  | :batch  => :others
  true  | false | _       => :batch
  false | _     | _       => :others
}

// The renders that wait for a turn. Within a lane they go in the order that they were added.
pub type Turns<Id: Plain + Equal> {
  batch: Deque<Id> = Deque(),
  others: Deque<Id> = Deque(),
  last_lane: Lane = :batch,
}

pub spec fn Turns.has(self, id: Id) -> Bool { @batch.items().has(id) or @others.items().has(id) }

pub fn new<Id: Plain + Equal>() -> Turns<Id> { Turns {} }

pub fn Turns.is_empty(self) -> Bool { @batch.is_empty() and @others.is_empty() }

pub fn Turns.add(edit self, id: Id, lane: Lane) {
  match lane {
    :batch => @batch.push_back(id)
    :others => @others.push_back(id)
  }
}

pub fn Turns.take_next(edit self, is_batch_held: Bool) -> Id? {
  lane = next_lane(not (is_batch_held or @batch.is_empty()), not @others.is_empty(), @last_lane)
  id = try match lane {
    :batch => @batch.pop_front()
    :others => @others.pop_front()
  }

  @last_lane = lane
  id
}
