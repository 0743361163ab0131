// A job is a stretch of a document that hasn't been rendered yet. It holds all that it needs apart
// from the answers, so jobs can run in any order.
import ./answers { Answers, Need }
import ./evaluate { Stop }
import ./problem { Problem }
import ./template { Block, Choice, Node }

pub type Job { work: Work }

type Work = nodes(block: Block, from: Size, to: Size) | branches(choice: Frozen<Choice>, from: Size)

// What one step turns a job into. After `needs`, the job is as it was.
pub type Outcome = text(Frozen<Text>) | becomes(Job) | needs(Need) | failed(Problem)

pub fn Job.new(block: Block) -> Job { Job { work: all_of(block) } }

fn all_of(block: Block) -> Work { :nodes(block, 0, block.size) }

// Leaves this job with just its first part, and returns a job for the others if there are any.
// That's what lets a render go on past a hole.
pub fn Job.split_off_rest(edit self) -> Job? {
  :nodes(block, from, to) = @work else return none
  if to - from <= 1 { return none }
  rest = Job { work: :nodes(block, from + 1, to) }
  @work = :nodes(block, from, from + 1)
  rest
}

// Takes one step of the job's first part, so call `split_off_rest` first.
pub fn Job.step(self, known: Answers) -> Outcome {
  match @work {
    :nodes(block, from, to) => {
      if from == to { return :text(Frozen.of("")) }
      node = block[from]
      @run_node(node, known) catch stop { @stopped(stop, node.line) }
    }
    :branches(choice, from) => @try_branch(choice, from, known)
  }
}

fn Job.continued_with(self, take work: Work) -> Outcome { :becomes(Job { work }) }

// A branch only becomes a job once it's known to be taken, so nothing in another is asked for.
fn Job.try_branch(self, choice: Frozen<Choice>, at: Size, known: Answers) -> Outcome {
  branch = choice.branches.get(at) else return @continued_with(all_of(choice.otherwise))
  is_taken = evaluate.holds(branch.condition, known) catch stop {
    return @stopped(stop, branch.line)
  }

  @continued_with(if is_taken { all_of(branch.body) } else { :branches(choice, at + 1) })
}

fn Job.stopped(self, stop: Stop, line: Int) -> Outcome {
  match stop {
    :needs(need) => :needs(need)
    :fault(fault) => :failed(Problem { fault, line })
  }
}

fn Job.run_node(self, node: Node, known: Answers) -> Outcome fails Stop {
  match node.action {
    :text(text) => :text(text)
    :print(path) => {
      found = evaluate.follow(path, known)
      :text(found.printed() else fail Stop.fault(:unprintable(found.kind())))
    }
    :choose(choice) => @continued_with(:branches(choice, 0))
  }
}
