// What a session does differently once its renders hold half of the connection's memory. It stops
// working ahead, starts no batch render (see `has_room_for_batch`), and may hold up a flood.
part of session

// The other half is for new renders, and for the answers that let text leave.
fn Session.is_under_half_full(self) -> Bool { @weight < @limits.max_weight / 2 }

fn Session.may_work_ahead(self) -> Bool { @is_under_half_full() }

// Whether renders that only wait to be read have filled half of the connection. Further requests
// can then wait too, and that's better than failing them. They can't while a batch is under way, or
// once there has been an ask, since an answer may then come at any time, even late or again.
pub fn Session.is_flooded(self) -> Bool {
  has_batch = not (@batch.is_empty() and @backlog.is_empty())
  @last_ask == 0 and not has_batch and not @is_under_half_full()
}
