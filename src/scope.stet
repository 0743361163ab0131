// The variables that one place in a document can see. Scopes share their outer parts, so each
// waiting piece can keep its own.
import ./template { Expression }
import ./value { Value }

pub type Scope = empty | inner(Frozen<Binding>)

pub data Binding { name: Frozen<Text>, meaning: Meaning, outer: Scope }

// An alias is followed, in the outer scope, each time that it's used. So one that's never used asks
// for nothing.
pub type Meaning = value(Value) | alias(Expression)

pub fn Scope.bind(self, name: Frozen<Text>, take meaning: Meaning) -> Scope {
  :inner(Frozen.of(Binding { name, meaning, outer: self }))
}

// Returns the innermost variable with this name.
pub fn Scope.find(self, name: Str) -> Frozen<Binding>? {
  claim if result is some(found) { Scope.inner(found).alias_count() <= @alias_count() }

  :inner(binding) = self else return none
  if binding.name.value == name { binding } else { binding.outer.find(name) }
}

// This only shows that following aliases comes to an end.
pub spec fn Scope.alias_count(self) -> Int {
  claim result >= 0

  :inner(binding) = self else return 0
  binding.outer.alias_count() + Int(binding.meaning is :alias(_))
}
