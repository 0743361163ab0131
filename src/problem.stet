// The reasons that a render fails.
import ./answers { Need }
import ./column
import ./includes { IncludeLoop }
import ./job
import ./operator
import ./value { Kind }

// A fault, and where the render met it. The line is in `fragment`, or else in the render's
// template.
pub data Problem { fault: Fault, line: Int? = none, fragment: Frozen<Text>? = none }

pub type Fault =
  | syntax(message: Text)
  | refused(need: Need, reason: Frozen<Text>)
  | bad_answer(need: Need, reason: Frozen<Text>)
  | unprintable(found: Kind)
  | no_fields(field: Text, found: Kind)
  | bad_key(found: Kind)
  | not_a_list(found: Kind)
  | incomparable(left: Kind, right: Kind)
  | not_a_number(found: Kind)
  | bad_places
  | bad_width
  | bad_separator
  | zero_divisor
  | bad_fragment_name(found: Kind)
  | include_loop(IncludeLoop)
  | long_name
  | long_number
  | narrow_column(needed: Size)
  | too_deep
  | too_many_steps(limit: Int)

// The word by which an application tells faults apart.
pub fn Fault.code(self) -> Str {
  match self {
    :syntax(_) => "syntax"
    :refused(_, _) => "refused"
    :bad_answer(_, _) => "bad_answer"
    :unprintable(_) | :no_fields(_, _) | :bad_key(_) | :not_a_list(_) | :incomparable(_, _) =>
      "wrong_type"
    :not_a_number(_) | :bad_places | :bad_width | :bad_separator | :bad_fragment_name(_) =>
      "wrong_type"
    :zero_divisor => "zero_divisor"
    :include_loop(_) => "include_loop"
    :long_name | :long_number | :narrow_column(_) | :too_deep | :too_many_steps(_) => "limit"
  }
}

pub fn Fault.message(self) -> Text {
  match self {
    :syntax(message) => message
    :refused(need, reason) => "{need.description()} was refused: {reason.value}"
    :bad_answer(need, reason) => "the answer for {need.description()} is unusable: {reason.value}"
    :unprintable(found) => "can't print {found.phrase}"
    :no_fields(field, found) => "can't take the field \"{field}\" of {found.phrase}"
    :bad_key(found) => "a key has to be a text or a number, and not {found.phrase}"
    :incomparable(left, right) => "can't compare {left.phrase} with {right.phrase}"
    :not_a_list(found) => "can't loop over {found.phrase}"
    :not_a_number(:text) => "can't calculate with a text that isn't spelled as a number"
    :not_a_number(found) => "can't calculate with {found.phrase}"
    :bad_places => "the places have to be a whole number from 0 to {operator.max_places}"
    :bad_width => "the width has to be a whole number from 0 to {column.max_width}"
    :bad_separator => "a separator has to be a text of at most {operator.max_separator_size} bytes"
    :zero_divisor => "can't divide by zero"
    :bad_fragment_name(found) => "a fragment's name has to be a text, and not {found.phrase}"
    :include_loop(found) => "a fragment includes itself: {found.texts().join(" -> ")}"
    :too_deep => "loops, withs and includes are nested more than {job.max_nesting} deep"
    :too_many_steps(limit) => "the render takes more than {limit} steps"
    :long_name => "a key or a fragment's name is longer than {answers.max_name_size} bytes"
    :long_number => "a number is longer than {value.max_number_size} characters when written out"
    :narrow_column(needed) => "the amount needs a column of width {needed}"
  }
}

// Unlike a fault, these have no place in the document, and end a render wherever it has got to.
pub table Interruption | code: Str    | message: Str {
  canceled             | "canceled"   | "the application canceled this render"
  unanswered           | "unanswered" | "the application stopped sending before it had answered"
  abandoned            | "abandoned"  | "the application stopped sending, and there was nothing to send for too long"
  overloaded           | "overloaded" | "this connection is out of memory; use `batch` to wait for room"
  batch_overloaded     | "overloaded" | "this connection's renders would use too much memory"
  backlog_full         | "overloaded" | "this connection has no room for another render to wait"
}
