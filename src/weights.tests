// The estimate decides when a batch starts and when a render is `overloaded`, so a user would
// notice a change to it. These pin its numbers. Whether they cover the real memory is tested on a
// session.
import json
import ./answers { Answers, Entry, RecordName }
import ./limits { Limits }
import ./parse
import ./render { Render }

// The weight of a render that has worked ahead of a hole. It has been sent the record `x`, which is
// 300 bytes long, and a fragment of that name.
fn weight_behind_hole(source: Str) -> Int {
  name = "€".repeat(100)
  var known = Answers.new()
  known.add(Entry(:record(RecordName { name: "x" }), :json(json.quote(name))))
  known.add(Entry(:fragment(name), :json(`"{{hole}}"`)))

  var ahead = Render.new(parse.parse(`{{hole}}` + source), known, Limits {})
  while ahead.has_work(true) { _ = ahead.take_turn(true, () => false) }
  ahead.weight()
}

test weight_behind_hole {
  ""                              => 5886
  "text"                          => 6454
  `{{# note }}`                   => 5886
  `{{x}}`                         => 6610
  `{{x.field}}`                   => 7102
  `{{p(7)}}{{p("key")}}`          => 8746
  `{{with a = 1}}{{hole}}{{end}}` => 8206
  `{{1 + hole * 2}}`              => 9166
  `{{left(x, 5)}}`                => 7197
  `{{left(x, 200)}}`              => 7710
  `{{left(left(x, 200), hole)}}`  => 8910
  `{{include x}}`                 => 7182
  `{{include left(x, 100)}}`      => 8282
}

fn weight_of_record(source: Str) -> Int { value.from_json(source).weight() }

test weight_of_record {
  "null"           => 48
  "12.50"          => 101
  `"Ann"`          => 99
  "[true, null]"   => 192
  `{"name":"Ann"}` => 471
}
