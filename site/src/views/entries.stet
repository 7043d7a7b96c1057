// Reading what a person has typed, and telling them what's wrong with it.
import unicode

// What's wrong with a form, in words for the person who's filling it in.
pub data Problem { message: Text }

pub Problem is Shown {
  fn text(self) -> Text { @message }
}

// Holds the latest reason why a form's work failed, whether that was a Problem or a Refusal.
pub helper problem_note() {
  pub var message: Text? = none

  pub fn show<E: Shown>(error: E) { @message = "{error}" }
  pub fn clear() { @message = none }

  // For work that doesn't wait.
  pub fn attempt<E: Shown>(work: fn() fails E) {
    work() catch error { show(error) }
  }
}

pub fn required_name(typed: Str, whose: Str) -> Text {
  name = unicode.trim(typed)
  if name.is_empty() { fail Problem { message: "Give the {whose} a name." } }
  name
}

// Reads a whole number in any language's digits. Its field is tied to text, since one that's tied
// to a number stops the form with only "This isn't valid."
pub fn whole_number(typed: Str) -> Int? {
  var plain = ""
  for char in unicode.trim(typed).chars { plain.add("{try unicode.digit_value(char)}") }
  plain.to_int()
}

expect whole_number(" 12 ") == 12 and whole_number("١٢") == 12
expect whole_number(each("", "1.5", "1 2", "-1", "ten", "9".repeat(30))) is none
