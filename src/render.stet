// One document on its way to being text.
//
// The part that hasn't been sent is a sequence of pieces in reading order. A job may run wherever
// it is in that sequence, but text and failures only leave from the front. So the order of the
// answers decides when a piece is finished, and never what the application reads.
import ./answers { Answers, Need, Reply }
import ./job { Job }
import ./problem { Problem }
import ./sequence { Sequence }
import ./template { Block }

// A turn ends after this many steps or bytes, to let other renders have theirs.
const max_turn_steps = 128
const max_turn_text_size = 32 << 10

type Piece = ready(Job) | waiting(Job) | text(Frozen<Text>) | failed(Problem)
type PieceId = sequence.Id<Piece>

pub type Render {
  pieces: Sequence<Piece>,
  known: Answers,

  // The ready pieces, with the one to run next at the end. Some may have run or gone since they
  // were added, but never the last.
  ready: List<PieceId>,

  // What has been asked for and not answered, and the pieces that wait for each.
  holes: Map<Need, List<PieceId>> = Map(),
}

pub type Ending = done | failed(Problem)

// What a turn has for the application. A render that has an ending gets no more turns.
pub data Turn { text: Text = "", needs: List<Need> = [], ending: Ending? = none }

pub fn Render.new(block: Block, take known: Answers) -> Render {
  pieces = sequence.of_one(Piece.ready(Job.new(block)))
  first = pieces.first else panic("it has one piece")
  Render { pieces, known, ready: [first] }
}

// Returns false if the render can do nothing until it gets an answer.
pub fn Render.has_work(self) -> Bool {
  first = @pieces.first else return true
  @pieces.at(first) is not :waiting(_) or @next_ahead() is not none
}

pub fn Render.take_turn(edit self) -> Turn {
  var turn = Turn {}
  for _ in 0..max_turn_steps {
    first = @pieces.first else return Turn { text: take turn.text, ending: :done }
    match @pieces.at(first) {
      :failed(problem) => return Turn { text: take turn.text, ending: :failed(problem) }
      :text(text) => {
        turn.text.add(text.value)
        @pieces.remove_first()
        if turn.text.size >= max_turn_text_size { break }
      }
      :ready(_) => @run(first, edit turn.needs)
      :waiting(_) => @run(@next_ahead() else break, edit turn.needs)
    }
  }

  turn
}

// Returns the piece to work on while the first one waits.
fn Render.next_ahead(self) -> PieceId? { @ready.last() }

// Takes one step of a ready piece, and adds to `needs` if that calls for a new ask.
fn Render.run(edit self, id: PieceId, edit needs: List<Need>) {
  :ready(whole) = @pieces.at(id) else panic("only a ready piece is run")
  var job = whole
  if @ready.last() == id { _ = @ready.pop() }
  if job.split_off_rest() is some(rest) { @ready.push(@pieces.insert_after(id, :ready(rest))) }

  match take job.step(@known) {
    :text(text) => @pieces.at(id) = :text(text)
    :becomes(next) => {
      @pieces.at(id) = :ready(next)
      @ready.push(id)
    }
    :needs(need) => {
      if not @holes.has(need) { needs.push(need) }
      @holes.get_or_insert(need, []).push(id)
      @pieces.at(id) = :waiting(job)
    }
    :failed(problem) => {
      // Nobody will read what follows, so nothing more is asked for on its behalf.
      @pieces.remove_all_after(id)
      @pieces.at(id) = :failed(problem)
    }
  }

  while @ready.last() is some(last) and not @is_ready(last) { _ = @ready.pop() }
}

fn Render.is_ready(self, id: PieceId) -> Bool { @pieces.has(id) and @pieces.at(id) is :ready(_) }

// Takes the application's reply to one of this render's asks.
pub fn Render.fill(edit self, need: Need, reply: Reply) {
  waiters = @holes.swap_remove(need) else panic("only what was asked for is answered, and once")
  @known.add(need, reply)
  for id in reverse waiters {
    if not @pieces.has(id) { continue }  // It came after a failure.
    :waiting(job) = @pieces.at(id) else panic("a piece waits until its answer comes")
    @pieces.at(id) = :ready(job)
    @ready.push(id)
  }
}
