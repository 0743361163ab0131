// What a document should give: a reading from top to bottom, with no pieces, turns or waiting. The
// claims about a render compare it with this, and none of it is in the built program.
//
// It calls the server's own code to bind and find a name, take a path's steps, apply an operator
// and print a value.
part reading_expressions, proofs/reading

import json
import ./answers { Answers, Need }
import ./evaluate { Stop }
import ./includes { IncludeLoop }
import ./job { max_nesting }
import ./operator { Operator }
import ./problem { Problem }
import ./scope { Scope }
import ./template { Block, Choice, Expression, Junction, Loop, Node, Operation, Path, Sum }
import ./value { Value }

// What a reader meets. It skips a part that `needs` an answer or has `failed`, and reads on. A
// `step` counts toward the limit on steps.
pub spec type Event = step | text([u8]) | needs(Need) | failed(Problem)

// `inside` names the fragments around a place, from the outermost in.
pub spec data Place { scope: Scope, inside: List<Frozen<Text>>, nesting: Int }
  where inside.size <= min(nesting, max_nesting)

// Where a failure is reported.
pub data Site { line: Int, fragment: Frozen<Text>? }

pub spec fn Place.site(self, node: Node) -> Site {
  Site { line: node.line, fragment: @inside.last() }
}

// What the application is owed: the text up to the first hole, the first failure or the step that's
// one too many.
pub spec data Report { text: List<u8> = [], end: End }
pub spec type End = done | hole | failed(Problem) | out_of_steps

pub spec fn report(events: [Event], steps_left: Int) -> Report {
  if steps_left < 0 { return Report { end: :out_of_steps } }
  first = events.first() else return Report { end: :done }
  match first {
    :step => report(events[1..], steps_left - 1)
    :text(text) => report(events[1..], steps_left).after(text)
    :needs(_) => Report { end: :hole }
    :failed(problem) => Report { end: :failed(problem) }
  }
}

pub spec fn Report.after(self, text: [u8]) -> Report { Report { ..self, text: text + @text } }

// A reader gets to this need, whatever the other answers turn out to be. So it isn't one that only
// a branch that may not be taken would have.
pub spec fn calls_for(block: Block, need: Need, known: Answers) -> Bool {
  opaque

  every all: Answers {
    if all.extends(known) and not all.has(need) { of_document(block, all).has(:needs(need)) }
  }
}

pub spec fn of_document(block: Block, known: Answers) -> [Event] {
  of_block(block, Place { scope: :empty, inside: [], nesting: 0 }, known)
}

pub spec fn of_block(block: Block, place: Place, known: Answers) -> [Event] {
  decreases (room(place), size_of(block), block.size + 1)

  if block.is_empty() { [:step, :text([])] } else { of_nodes(block, 0, block.size, place, known) }
}

pub spec fn of_nodes(block: Block, from: Int, to: Int, place: Place, known: Answers) -> [Event] {
  decreases (room(place), size_of(block), max(block.size - from, 0))

  if not 0 <= from < to <= block.size { return [] }
  of_node(block[from], place, known) + of_nodes(block, from + 1, to, place, known)
}

pub spec fn of_node(node: Node, place: Place, known: Answers) -> [Event] {
  decreases (room(place), size_of_node(node), 2)

  if node.action is (:repeat(_) | :bind(_, _)) and room(place) == 0 {
    return stopped(:fault(:too_deep), place.site(node))
  }

  expression = match node.action {
    :text(text) => return [:step, :text(text.value.bytes)]
    :choose(choice) => return [:step] + of_branches(choice, 0, place, known)
    :bind(alias, body) => {
      scope = place.scope.bind(alias.name, :alias(alias.expression))
      return [:step] + of_block(body, Place { ..place, scope, nesting: place.nesting + 1 }, known)
    }
    :print(wanted) | :include(wanted) => wanted
    :repeat(repeated) => repeated.header.list
  }

  found = of_expression(expression, place.scope, place.site(node), known)
  found.events + of_found(node, found.value, place, known)
}

// What follows once a node's expression has been read. That's nothing if it has no value.
pub spec fn of_found(node: Node, found: Value?, place: Place, known: Answers) -> [Event] {
  decreases (room(place), size_of_node(node), 1)

  value = found else return []
  of_action(node, value, place, known) catch stop { stopped(stop, place.site(node)) }
}

spec fn of_action(node: Node, found: Value, place: Place, known: Answers) -> [Event] fails Stop {
  decreases (room(place), size_of_node(node), 0)

  match node.action {
    :text(_) | :choose(_) | :bind(_, _) => []
    :print(_) => {
      text = found.printed() else fail Stop.fault(:unprintable(found.kind()))
      [:step, :text(text.value.bytes)]
    }
    :repeat(repeated) => {
      :list(items) = found else fail Stop.fault(:not_a_list(found.kind()))
      if items.is_empty() { return [:step] + of_block(repeated.otherwise, place, known) }
      [:step] + of_passes(repeated, items, 0, items.size, place, known)
    }
    :include(_) => {
      name = evaluate.fragment_name(found)
      if place.inside.find(name) is some(at) {
        fail Stop.fault(:include_loop(IncludeLoop { names: place.inside[at..] + [name] }))
      }

      if room(place) == 0 { fail Stop.fault(:too_deep) }
      match evaluate.fragment(name.value, known) {
        :parsed(parsed) => {
          inner = Place { ..place, inside: place.inside + [name], nesting: place.nesting + 1 }
          [:step] + of_block(parsed.block, inner, known)
        }
        :malformed(e) => [
          :step,
          :failed(Problem { fault: :syntax(e.message), line: e.line, fragment: name }),
        ]
      }
    }
  }
}

// Only the branch that's taken is read, and none is until the tests before it have been decided.
pub spec fn of_branches(choice: Frozen<Choice>, at: Int, place: Place, known: Answers) -> [Event] {
  decreases (room(place), size_of_choice(choice), 2 * max(choice.branches.size - at, 0) + 1)

  branch = choice.branches.get(at) else return [:step] + of_block(choice.otherwise, place, known)
  site = Site { line: branch.line, fragment: place.inside.last() }
  verdict = of_expression(branch.condition, place.scope, site, known)
  verdict.events + of_verdict(choice, at, verdict.value, place, known)
}

pub spec fn of_verdict(
  choice: Frozen<Choice>,
  at: Int,
  verdict: Value?,
  place: Place,
  known: Answers,
) -> [Event] {
  decreases (room(place), size_of_choice(choice), 2 * max(choice.branches.size - at, 0))

  branch = choice.branches.get(at) else return []
  value = verdict else return []
  if value.is_set() { return [:step] + of_block(branch.body, place, known) }
  [:step] + of_branches(choice, at + 1, place, known)
}

pub spec fn of_passes(
  repeated: Frozen<Loop>,
  items: Frozen<List<Value>>,
  from: Int,
  to: Int,
  place: Place,
  known: Answers,
) -> [Event] {
  decreases (room(place), size_of(repeated.body) + 1, max(items.size - from, 0))

  if not 0 <= from < to <= items.size { return [] }
  var scope = place.scope.bind(repeated.header.item, :value(items[from]))
  if repeated.header.position is some(name) {
    scope = scope.bind(name, :value(:number(Frozen.of(json.Number.from_int(from + 1)))))
  }

  first = of_block(repeated.body, Place { ..place, scope, nesting: place.nesting + 1 }, known)
  [:step] + first + of_passes(repeated, items, from + 1, to, place, known)
}

pub spec fn stopped(stop: Stop, site: Site) -> [Event] {
  match stop {
    :needs(need) => [:needs(need)]
    :fault(fault) => [:step, :failed(Problem { fault, line: site.line, fragment: site.fragment })]
  }
}

pub spec fn has_failure(events: [Event]) -> Bool {
  any event in events { event is :failed(_) }
}

pub spec fn step_count(events: [Event]) -> Int { events.count(event => event is :step) }

pub spec fn steps(count: Int) -> [Event] {
  claim result.size == max(count, 0) and every event in result { event is :step }
  claim step_count(result) == max(count, 0)

  if count <= 0 { [] } else { steps(count - 1) + [:step] }
}

// How many more loops, withs and includes may be entered.
spec fn room(place: Place) -> Int { max(max_nesting - place.nesting, 0) }
