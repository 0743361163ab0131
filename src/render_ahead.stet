// What a render does while its first piece waits for an answer. If its session lets it work ahead:
// - Until it's full, it runs any piece that's ready, beginning with the one that was listed last.
// - Once it's full, it only *sweeps*: it goes through its first pieces in order, and runs those
//   that are ready. The pieces that filled it may all be far from the front, and without sweeps it
//   would then ask for one thing at a time.
// - Either way, it does nothing past the place where its steps pass their limit.
//
// The first piece itself is never held back, so a render always gets to its end.
part of render

fn Render.is_full(self) -> Bool { @pieces.size() >= @limits.pieces_when_full }

fn Render.has_work_ahead(self, first: PieceId, may_work_ahead: Bool) -> Bool {
  if not may_work_ahead { return false }
  if @is_full() { @sweeps.is_due(@pieces.at(first)) } else { not @ready.is_empty() }
}

// Call this if there's work ahead. Returns the piece to run, or none if a sweep has only moved on.
fn Render.next_ahead(edit self, first: PieceId) -> PieceId? {
  if @is_full() { @sweep_on(first) } else { @ready.last() }
}

// Sweeps.

// Sweeps may take a render to this many times `pieces_when_full`. Each reaches just a share of the
// room that's left, since what it adds can be pushed far back by the next, which needs room too.
const max_sweep_factor = 4
const sweep_share = 8

// Sweeps are numbered from 1. Each piece notes the latest one that had begun when it last ran.
type SweepNumber = Int
type Sweeps { latest: SweepNumber = 0, under_way: Sweep? = none }

// A sweep has got as far as the piece `reached`, which was this many pieces from the front.
type Sweep { reached: PieceId, distance: Size }

// A new sweep is due once the first piece waits for something that's newer than the last one's
// start. That's about once in each round trip to the application, so it keeps the asks coming
// without a search of the pieces after every answer.
fn Sweeps.is_due(self, first: Piece) -> Bool {
  @under_way is not none or first.last_sweep == @latest
}

// Takes out the sweep that's under way. If there's none, or its piece has gone, this begins
// another.
fn Sweeps.resume_or_begin(edit self, pieces: Sequence<Piece>, first: PieceId) -> Sweep {
  if @under_way.take() is some(sweep) and pieces.has(sweep.reached) { return sweep }
  @latest += 1
  Sweep { reached: first, distance: 1 }
}

fn Sweeps.rename(edit self, new_ids: Map<PieceId, PieceId>) {
  sweep = @under_way else return
  @under_way = new_ids.get(sweep.reached).map(reached => Sweep { ..sweep, reached })
}

// Returns the sweep's next piece if that may run, and otherwise moves past it or ends the sweep.
fn Render.sweep_on(edit self, first: PieceId) -> PieceId? {
  claim if result is not none {
    @pieces.items.size < max_sweep_factor * @limits.pieces_when_full
  }

  sweep = @sweeps.resume_or_begin(@pieces, first)
  room = max_sweep_factor * @limits.pieces_when_full - @pieces.size()
  if sweep.distance >= room / sweep_share { return none }
  next = try @pieces.after(sweep.reached)
  if @may_run(next) {
    @sweeps.under_way = sweep
    return next
  }

  @sweeps.under_way = Sweep { reached: next, distance: sweep.distance + 1 }
  none
}

// The limit on steps. An expression can run for ever in a few pieces, so those alone don't bound
// the work ahead.

fn Render.is_past_step_limit(self) -> Bool { @total_steps > @limits.max_steps }

// The piece in which the limit falls doesn't run ahead again. `cut_at_step_limit` makes it the
// last.
fn Render.may_run(self, id: PieceId) -> Bool {
  is_ready = @pieces.has(id) and @pieces.at(id).state is :ready(_)
  is_ready and not (@is_past_step_limit() and @pieces.last == id)
}

// Drops the pieces that begin past the limit, which nobody will read. Those before the
// limit go on, since one of them may yet fail first, and then the document is within it after all.
fn Render.cut_at_step_limit(edit self) {
  while @is_past_step_limit() and @pieces.size() > 1 {
    last = @pieces.last else panic("it has pieces")
    steps_before = @total_steps - @pieces.at(last).steps
    if steps_before <= @limits.max_steps { break }
    @dropped = proof_only([@pieces.at(last)] + @dropped)
    @pieces.remove(last)
    @total_steps = steps_before
  }
}
