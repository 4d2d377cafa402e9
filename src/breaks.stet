// Where and why a script stopped.
import json { Json }

// A step that broke. `is_spoiled` means that the page matched one of the step's `spoiled_if`
// checks. A journey's step may have the same name as one of sign_in's, so `is_in_sign_in` says.
pub data Break { step: Text, reason: Text, is_spoiled: Bool = false, is_in_sign_in: Bool = false }

pub Break is Json

pub fn Break.is_like(self, other: Break) -> Bool {
  claim result == ((@step, @reason) == (other.step, other.reason))

  @step == other.step and @reason == other.reason
}

pub Break is Shown {
  fn text(self) -> Text { "at \"{@step}\": {@reason}" }
}

pub fn break_in<E>(steps: fn() fails Break | E) -> Break? fails E {
  steps() catch Break(broke) { return broke }
  none
}
