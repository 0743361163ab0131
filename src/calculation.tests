import ./answers { Entry, RecordName }
import ./tags

fn calculation_of(source: Str) -> Calculation {
  :open_if(expression) = tags.split("\{\{if {source}}}")[0].tag else panic("not a test")
  Calculation.new(expression, :empty)
}

// Advances it until it's finished, could be split, or lacks a value.
fn Calculation.advanced(self, known: Answers) -> Calculation {
  var now = self
  while now.results() is none and now.split() is none and now.advance(known) is some(move) {
    now = move.next
  }

  now
}

fn Calculation.result(self) -> Value? { (try (try @results()).popped()).1 }

test "the later half goes on while the earlier one waits, and then takes its value" {
  var known = Answers.new()
  (left, right) =
    calculation_of("not a.n > 2").advanced(known).split() else panic("it has two sides")
  expect left.advanced(known) fails Stop.needs(_)

  ahead = right.advanced(known)
  expect ahead.results() is none and ahead.advance(known) is none

  known.add(Entry(:record(RecordName { name: "a" }), :json(`{"n":1}`)))
  results = left.advanced(known).results() else panic("it has its answer")
  expect ahead.given(results).advanced(known).result() == :bool(true)
}

test "a junction leaves its right side alone if its left decides" {
  known = Answers.new()
  expect calculation_of("true or a").advanced(known).result() == :bool(true)
  expect calculation_of("false and a").advanced(known).result() == :bool(false)
  expect calculation_of(each("false or a", "true and a")).advanced(known) fails Stop.needs(_)
}
