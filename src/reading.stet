// What a document should give: a reading from top to bottom, with no pieces, turns or waiting. The
// claims about a render compare it with this, and none of it is in the built program.
//
// It calls the server's own code to follow a path, decide a test, bind a name and print a value.
part proofs/reading

import json
import ./answers { Answers, Need }
import ./evaluate { Stop }
import ./includes { IncludeLoop }
import ./job { max_nesting }
import ./problem { Problem }
import ./scope { Scope }
import ./template { Block, Choice, Loop, Node }
import ./value { Value }

// What a reader meets. It skips a part that `needs` an answer or has `failed`, and reads on. A
// `step` counts toward the limit on steps.
pub spec type Event = step | text([u8]) | needs(Need) | failed(Problem)

// `inside` names the fragments around a place, from the outermost in.
pub spec data Place { scope: Scope, inside: List<Frozen<Text>>, nesting: Int }
  where inside.size <= min(nesting, max_nesting)

// What the application is owed: the text up to the first hole, the first failure or the step that's
// one too many.
pub spec data Report { text: List<u8> = [], end: End }
pub spec type End = done | hole | failed(Problem) | out_of_steps

pub spec fn report(events: [Event], steps_left: Int) -> Report {
  if steps_left < 0 { return Report { end: :out_of_steps } }
  first = events.first() else return Report { end: :done }
  match first {
    :step => report(events[1..], steps_left - 1)
    :text(text) => report(events[1..], steps_left).after(text)
    :needs(_) => Report { end: :hole }
    :failed(problem) => Report { end: :failed(problem) }
  }
}

pub spec fn Report.after(self, text: [u8]) -> Report { Report { ..self, text: text + @text } }

// A reader gets to this need, whatever the other answers turn out to be. So it isn't one that only
// a branch that may not be taken would have.
pub spec fn calls_for(block: Block, need: Need, known: Answers) -> Bool {
  opaque

  every all: Answers {
    if all.extends(known) and not all.has(need) { of_document(block, all).has(:needs(need)) }
  }
}

pub spec fn of_document(block: Block, known: Answers) -> [Event] {
  of_block(block, Place { scope: :empty, inside: [], nesting: 0 }, known)
}

pub spec fn of_block(block: Block, place: Place, known: Answers) -> [Event] {
  decreases (room(place), size_of(block), block.size + 1)

  if block.is_empty() { [:step, :text([])] } else { of_nodes(block, 0, block.size, place, known) }
}

pub spec fn of_nodes(block: Block, from: Int, to: Int, place: Place, known: Answers) -> [Event] {
  decreases (room(place), size_of(block), max(block.size - from, 0))

  if not 0 <= from < to <= block.size { return [] }
  first = of_node(block[from], place, known) catch stop { stopped(stop, block[from].line, place) }
  first + of_nodes(block, from + 1, to, place, known)
}

spec fn of_node(node: Node, place: Place, known: Answers) -> [Event] fails Stop {
  decreases (room(place), size_of_node(node), 0)

  match node.action {
    :text(text) => [:step, :text(text.value.bytes)]
    :print(path) => {
      found = evaluate.value_of(path, place.scope, known)
      text = found.printed() else fail Stop.fault(:unprintable(found.kind()))
      [:step, :text(text.value.bytes)]
    }
    :choose(choice) => [:step] + of_branches(choice, 0, place, known)
    :repeat(repeated) => {
      if room(place) == 0 { fail Stop.fault(:too_deep) }
      found = evaluate.value_of(repeated.header.list, place.scope, known)
      :list(items) = found else fail Stop.fault(:not_a_list(found.kind()))
      if items.is_empty() { return [:step] + of_block(repeated.otherwise, place, known) }
      [:step] + of_passes(repeated, items, 0, items.size, place, known)
    }
    :bind(alias, body) => {
      if room(place) == 0 { fail Stop.fault(:too_deep) }
      scope = place.scope.bind(alias.name, :alias(alias.expression))
      [:step] + of_block(body, Place { ..place, scope, nesting: place.nesting + 1 }, known)
    }
    :include(path) => {
      name = evaluate.fragment_name(path, place.scope, known)
      if place.inside.find(name) is some(at) {
        fail Stop.fault(:include_loop(IncludeLoop { names: place.inside[at..] + [name] }))
      }

      if room(place) == 0 { fail Stop.fault(:too_deep) }
      match evaluate.fragment(name.value, known) {
        :parsed(parsed) => {
          inner = Place { ..place, inside: place.inside + [name], nesting: place.nesting + 1 }
          [:step] + of_block(parsed.block, inner, known)
        }
        :malformed(e) => [
          :step,
          :failed(Problem { fault: :syntax(e.message), line: e.line, fragment: name }),
        ]
      }
    }
  }
}

// Only the branch that's taken is read, and none is until the tests before it have been decided.
pub spec fn of_branches(choice: Frozen<Choice>, at: Int, place: Place, known: Answers) -> [Event] {
  decreases (room(place), size_of_choice(choice), max(choice.branches.size - at, 0))

  branch = choice.branches.get(at) else return [:step] + of_block(choice.otherwise, place, known)
  is_taken = evaluate.value_of(branch.condition, place.scope, known).is_set() catch stop {
    return stopped(stop, branch.line, place)
  }

  if is_taken { return [:step] + of_block(branch.body, place, known) }
  [:step] + of_branches(choice, at + 1, place, known)
}

pub spec fn of_passes(
  repeated: Frozen<Loop>,
  items: Frozen<List<Value>>,
  from: Int,
  to: Int,
  place: Place,
  known: Answers,
) -> [Event] {
  decreases (room(place), size_of(repeated.body) + 1, max(items.size - from, 0))

  if not 0 <= from < to <= items.size { return [] }
  var scope = place.scope.bind(repeated.header.item, :value(items[from]))
  if repeated.header.position is some(name) {
    scope = scope.bind(name, :value(:number(Frozen.of(json.Number.from_int(from + 1)))))
  }

  first = of_block(repeated.body, Place { ..place, scope, nesting: place.nesting + 1 }, known)
  [:step] + first + of_passes(repeated, items, from + 1, to, place, known)
}

spec fn stopped(stop: Stop, line: Int, place: Place) -> [Event] {
  match stop {
    :needs(need) => [:needs(need)]
    :fault(fault) => [:step, :failed(Problem { fault, line, fragment: place.inside.last() })]
  }
}

pub spec fn has_failure(events: [Event]) -> Bool {
  any event in events { event is :failed(_) }
}

pub spec fn steps(count: Int) -> [Event] {
  claim result.size == max(count, 0) and every event in result { event is :step }

  if count <= 0 { [] } else { steps(count - 1) + [:step] }
}

// How many more loops, withs and includes may be entered.
spec fn room(place: Place) -> Int { max(max_nesting - place.nesting, 0) }
