// What the scripts in this folder share. It has no main, so it isn't run as one.

pub fn check(is_true: Bool, what: Str) {
  if not is_true { panic("expected that {what}") }
}
