// A job is a stretch of a document that hasn't been rendered yet. It holds all that it needs apart
// from the answers, and any values that the job before it will hand on, so jobs can run in any
// order.
part proofs/job

import json
import ./answers { Answers, Need }
import ./calculation { Calculation, Held, Trace }
import ./evaluate { Stop }
import ./includes { IncludeLoop, Includes }
import ./problem { Problem }
import ./reading { Event, Place, Site }
import ./scope { Scope }
import ./stack { Stack }
import ./template { Block, Choice, Expression, Loop, Node }
import ./value { Value }
import ./weights { Origin }

// Data can name a new fragment at every level, so ruling out loops doesn't bound the nesting.
pub const max_nesting = 100

// `nesting` counts the loops, withs and includes that the job is inside, and `levels_weight` is
// what those weigh.
pub type Job { work: Work, scope: Scope, includes: Includes, nesting: Int, levels_weight: Int = 0 }
  claim @work.is_in_range()
  claim @includes.names.size <= min(@nesting, max_nesting)

// Nodes and passes run for the positions `from..to`. Branches are tried starting at `from`.
type Work =
  | nodes(block: Block, from: Size, to: Size)
  | passes(repeated: Frozen<Loop>, items: Frozen<List<Value>>, from: Size, to: Size)
  | branches(choice: Frozen<Choice>, from: Size)
  | calculating(Frozen<Calculation>, line: Int, purpose: Frozen<Purpose>?)

// What a calculation's result is for. One with no purpose was split off, and is for the next job.
type Purpose = node(Node) | branch(Frozen<Choice>, at: Size)

spec fn Work.is_in_range(self) -> Bool {
  match self {
    :nodes(block, from, to) if block.is_empty() => from == 0 and to == 0
    :nodes(block, from, to) => from < to <= block.size
    :passes(_, items, from, to) => from < to <= items.size
    :branches(_, _) | :calculating(_, _, _) => true
  }
}

// What one move turns a job into. After `needs`, the job is as it was. One that's `blocked` has to
// be given the results of the job before it.
pub type Outcome =
  | text(Frozen<Text>, weight: Int)
  | becomes(Job)
  | continues(Job)
  | needs(Need)
  | blocked(Job)
  | failed(Problem)

// Whether a job had to wait, or could take a short cut, depends on the order of the answers. So
// those moves don't count toward the limit on steps.
pub fn Outcome.is_step(self) -> Bool {
  match self {
    :text(_, _) | :becomes(_) | :failed(_) => true
    :continues(_) | :needs(_) | :blocked(_) => false
  }
}

// What a reader meets in the job's stretch of the document, if the job before it leaves `below`.
pub spec fn Job.trace(self, below: Held, known: Answers) -> Trace {
  place = @place()
  match @work {
    :nodes(block, _, _) if block.is_empty() => Trace {
      events: reading.of_block(block, place, known),
    }
    :nodes(block, from, to) => Trace { events: reading.of_nodes(block, from, to, place, known) }
    :passes(repeated, items, from, to) => Trace {
      events: reading.of_passes(repeated, items, from, to, place, known),
    }
    :branches(choice, from) => Trace { events: reading.of_branches(choice, from, place, known) }
    :calculating(pending, line, none) => pending.trace(below, @site(line), known)
    :calculating(pending, line, some(purpose)) => {
      worked = pending.trace(below, @site(line), known)
      Trace { events: worked.events + purpose.events(worked.held.top(), place, known) }
    }
  }
}

spec fn Purpose.events(self, found: Value?, place: Place, known: Answers) -> [Event] {
  match self {
    :node(node) => reading.of_found(node, found, place, known)
    :branch(choice, at) => reading.of_verdict(choice, at, found, place, known)
  }
}

spec fn Job.place(self) -> Place {
  Place { scope: @scope, inside: @includes.names.value, nesting: @nesting }
}

spec fn Job.site(self, line: Int) -> Site { Site { line, fragment: @includes.names.last() } }

pub spec fn Job.has_one_part(self) -> Bool {
  match @work {
    :nodes(_, from, to) | :passes(_, _, from, to) => to - from <= 1
    :branches(_, _) => true
    :calculating(pending, _, _) => pending.split() is none
  }
}

// If the job's next move is to include a fragment, this is the tag's line and what it came to.
spec fn Job.next_include(self, known: Answers) -> (Int, Value)? {
  if @work is :calculating(pending, _, some(:node(Node { line, action: :include(_) }))) {
    return (line, try (try pending.results()).items().last())
  }

  :nodes(block, from, _) = @work else return none
  some(Node { line, action: :include(name) }) = block.get(from) else return none
  if evaluate.at_once(name, @scope, known) returns some(value) { (line, value) } else { none }
}

pub spec fn Outcome.trace(self, below: Held, known: Answers) -> Trace {
  match self {
    :text(text, _) => Trace { events: [:step, :text(text.value.bytes)] }
    :becomes(job) => job.trace(below, known).after([:step])
    :continues(job) | :blocked(job) => job.trace(below, known)
    :needs(need) => Trace { events: [:needs(need)] }
    :failed(problem) => Trace { events: [:step, :failed(problem)] }
  }
}

pub fn Job.new(block: Block) -> Job {
  claim every known: Answers {
    result.trace(Held {}, known).events == reading.of_document(block, known)
  }

  Job { work: all_of(block), scope: :empty, includes: Includes.new(), nesting: 0 }
}

// Estimates the memory of a job in bytes, if it shares its scope and includes with no other. A part
// that was split off a calculation always does share them, with the part that has the purpose.
pub fn Job.weight(self) -> Int {
  match @work {
    :calculating(pending, _, none) => pending.weight()
    :calculating(pending, _, some(_)) => pending.weight() + @levels_weight
    :nodes(_, _, _) | :passes(_, _, _, _) | :branches(_, _) => @levels_weight
  }
}

// Where the value came from that the job is about to act on.
fn Job.origin(self) -> Origin {
  if @work is :calculating(_, _, _) { :calculated } else { :found }
}

// Returns the values for the next job, once this one has nothing left to do but hand them on.
pub fn Job.results(self) -> Stack<Value>? {
  if @work is :calculating(pending, _, none) { pending.results() } else { none }
}

pub fn Job.given(self, results: Stack<Value>) -> Job {
  :calculating(pending, line, purpose) =
    @work else panic("a calculation's rest comes right after it")
  @doing(:calculating(Frozen.of(pending.given(results)), line, purpose))
}

// This names the other fields, since `..self` would copy the old work too.
fn Job.doing(self, take work: Work) -> Job {
  proved require work.is_in_range()

  Job { work, scope: @scope, includes: @includes, nesting: @nesting, levels_weight: @levels_weight }
}

fn all_of(block: Block) -> Work { :nodes(block, 0, block.size) }

// Returns a job for just the first part and one for the others, if there are several. That's what
// lets a render go on past a hole.
pub fn Job.split(self) -> (Job, Job)? {
  claim if result is none { @has_one_part() }
  claim if result is some((first, rest)) { first.has_one_part() and @reads_as(first, rest) }

  (first_work, other_work) = try @work.split()
  (first, rest) = (@doing(first_work), @doing(other_work))
  proof split_keeps_reading(self, first, rest)
  (first, rest)
}

fn Work.split(self) -> (Work, Work)? {
  match self {
    :nodes(block, from, to) if to - from > 1 =>
      (:nodes(block, from, from + 1), :nodes(block, from + 1, to))
    :passes(repeated, items, from, to) if to - from > 1 =>
      (:passes(repeated, items, from, from + 1), :passes(repeated, items, from + 1, to))
    :calculating(pending, line, purpose) => {
      (first, rest) = try pending.split()
      (:calculating(Frozen.of(first), line, none), :calculating(Frozen.of(rest), line, purpose))
    }
    else => none
  }
}

// Makes one move of the job's first part, so call `split` first. `step_keeps_reading`
// shows that it neither loses, adds nor reorders anything that a reader would meet.
pub fn Job.step(self, known: Answers) -> Outcome {
  // A job never waits for an answer that has already come.
  claim if result is :needs(need) { not known.has(need) }

  // Including a fragment that the job is already inside fails there, and names just the loop.
  claim if @next_include(known) is some((line, value))
      and evaluate.fragment_name(value) returns name
      and @includes.names.find(name) is some(at) {
    result is :failed(problem)
      and problem.fault is :include_loop(found)
      and found.names == @includes.names[at..] + [name]
      and problem.line == line
      and problem.fragment == @includes.names.last()
  }

  // Including any other puts the job inside that one too, and no other step changes what it's in.
  claim if result is (:becomes(next) | :continues(next) | :blocked(next)) {
    if @next_include(known) is some((_, value)) {
      evaluate.fragment_name(value) returns name
        and next.includes.names.value == @includes.names.value + [name]
    } else {
      next.includes == @includes
    }
  }

  match @work {
    :nodes(block, from, to) => {
      if from == to { return @printing(Frozen.of("")) }
      node = block[from]
      @run_node(node, known) catch stop { @stopped(stop, node.line) }
    }
    :passes(repeated, items, from, _) => @start_pass(repeated, items[from], from + 1)
    :branches(choice, from) => @try_branch(choice, from, known)
    :calculating(pending, line, purpose) => @calculate(pending.value, line, purpose, known)
  }
}

fn Job.printing(self, take text: Frozen<Text>) -> Outcome {
  weight = weights.of_printed(text.value, @origin())
  :text(text, weight)
}

fn Job.continued_with(self, take work: Work) -> Outcome {
  proved require work.is_in_range()

  :becomes(@doing(work))
}

fn Job.entering(self, block: Block, take scope: Scope) -> Outcome {
  levels_weight = @levels_weight + weights.level
  :becomes(Job { ..self, work: all_of(block), scope, nesting: @nesting + 1, levels_weight })
}

fn Job.start_pass(self, repeated: Frozen<Loop>, item: Value, position: Int) -> Outcome {
  var scope = @scope.bind(repeated.header.item, :value(item))
  if repeated.header.position is some(name) {
    scope = scope.bind(name, :value(:number(Frozen.of(json.Number.from_int(position)))))
  }

  @entering(repeated.body, scope)
}

// A branch only becomes a job once it's known to be taken, so nothing in another is asked for.
fn Job.try_branch(self, choice: Frozen<Choice>, at: Size, known: Answers) -> Outcome {
  branch = choice.branches.get(at) else return @continued_with(all_of(choice.otherwise))
  found = evaluate.at_once(branch.condition, @scope, known) catch stop {
    return @stopped(stop, branch.line)
  }

  verdict = found else return @start_calculation(branch.condition, branch.line, :branch(choice, at))
  @act_on_verdict(choice, at, verdict)
}

fn Job.act_on_verdict(self, choice: Frozen<Choice>, at: Size, verdict: Value) -> Outcome {
  body = choice.branches[at].body
  @continued_with(if verdict.is_set() { all_of(body) } else { :branches(choice, at + 1) })
}

fn Job.start_calculation(
  self,
  expression: Expression,
  line: Int,
  take purpose: Purpose,
) -> Outcome {
  pending = Frozen.of(Calculation.new(expression, @scope))
  :continues(@doing(:calculating(pending, line, Frozen.of(purpose))))
}

fn Job.calculate(
  self,
  pending: Calculation,
  line: Int,
  purpose: Frozen<Purpose>?,
  known: Answers,
) -> Outcome {
  if pending.results() is some(results) {
    (_, found) = results.popped() else return :blocked(self)
    return match (purpose else panic("results for the next job are handed on")).value {
      :node(node) => @act_on_value(node, found, known) catch stop { @stopped(stop, node.line) }
      :branch(choice, at) => @act_on_verdict(choice, at, found)
    }
  }

  advanced = pending.advance(known) catch stop { return @stopped(stop, line) }
  move = advanced else return :blocked(self)
  next = @doing(:calculating(Frozen.of(move.next), line, purpose))
  if move.is_step { :becomes(next) } else { :continues(next) }
}

fn Job.stopped(self, stop: Stop, line: Int) -> Outcome {
  match stop {
    :needs(need) => :needs(need)
    :fault(fault) => :failed(Problem { fault, line, fragment: @includes.innermost() })
  }
}

fn Job.run_node(self, node: Node, known: Answers) -> Outcome fails Stop {
  match node.action {
    :text(text) => @printing(text)
    :print(expression) | :include(expression) => @work_out(expression, node, known)
    :choose(choice) => @continued_with(:branches(choice, 0))
    :repeat(repeated) => {
      @check_nesting()
      @work_out(repeated.header.list, node, known)
    }
    :bind(alias, body) => {
      @check_nesting()
      @entering(body, @scope.bind(alias.name, :alias(alias.expression)))
    }
  }
}

fn Job.work_out(self, expression: Expression, node: Node, known: Answers) -> Outcome fails Stop {
  found = evaluate.at_once(expression, @scope, known)
    else return @start_calculation(expression, node.line, :node(node))
  @act_on_value(node, found, known)
}

fn Job.act_on_value(self, node: Node, found: Value, known: Answers) -> Outcome fails Stop {
  match node.action {
    :print(_) => @printing(found.printed() else fail Stop.fault(:unprintable(found.kind())))
    :repeat(repeated) => {
      :list(items) = found else fail Stop.fault(:not_a_list(found.kind()))
      if items.is_empty() { return @continued_with(all_of(repeated.otherwise)) }
      @continued_with(:passes(repeated, items, 0, items.size))
    }
    :include(_) => @include(found, known)
    :text(_) | :choose(_) | :bind(_, _) => panic("only a node with an expression has a value")
  }
}

// A fragment sees the variables of the place that includes it.
fn Job.include(self, value: Value, known: Answers) -> Outcome fails Stop {
  name = evaluate.fragment_name(value)
  inside = @includes.enter(name) catch found { fail Stop.fault(:include_loop(found)) }
  @check_nesting()
  match evaluate.fragment(name.value, known) {
    :parsed(parsed) => :becomes(Job {
      work: all_of(parsed.block),
      scope: @scope,
      includes: inside,
      nesting: @nesting + 1,
      levels_weight: @levels_weight + weights.of_include(name.value, @origin()),
    })
    :malformed(e) => :failed(Problem { fault: :syntax(e.message), line: e.line, fragment: name })
  }
}

fn Job.check_nesting(self) fails Stop {
  if @nesting >= max_nesting { fail Stop.fault(:too_deep) }
}
