// The reasons that a render fails.
import ./answers { Need }
import ./value { Kind }

// A fault, and the line of the template at which the render met it.
pub data Problem { fault: Fault, line: Int }

pub type Fault =
  | syntax(message: Text)
  | refused(need: Need, reason: Frozen<Text>)
  | bad_answer(need: Need, reason: Frozen<Text>)
  | unprintable(found: Kind)
  | no_fields(field: Text, found: Kind)
  | bad_key(found: Kind)
  | not_a_list(found: Kind)
  | incomparable(left: Kind, right: Kind)
  | long_name

// The word by which an application tells faults apart.
pub fn Fault.code(self) -> Str {
  match self {
    :syntax(_) => "syntax"
    :refused(_, _) => "refused"
    :bad_answer(_, _) => "bad_answer"
    :unprintable(_) | :no_fields(_, _) | :bad_key(_) | :not_a_list(_) | :incomparable(_, _) =>
      "wrong_type"
    :long_name => "limit"
  }
}

pub fn Fault.message(self) -> Text {
  match self {
    :syntax(message) => message
    :refused(need, reason) => "{need.description()} was refused: {reason.value}"
    :bad_answer(need, reason) => "the answer for {need.description()} is unusable: {reason.value}"
    :unprintable(found) => "can't print {found.phrase}"
    :no_fields(field, found) => "can't take the field \"{field}\" of {found.phrase}"
    :bad_key(found) => "a key has to be a text or a number, and not {found.phrase}"
    :incomparable(left, right) => "can't compare {left.phrase} with {right.phrase}"
    :not_a_list(found) => "can't loop over {found.phrase}"
    :long_name => "a key is longer than {answers.max_name_size} bytes"
  }
}
