// What the scripts share. A script isn't a test, so it can't use `expect`.

pub fn check(is_true: Bool, what: Str) {
  if not is_true { panic("wrong: {what}") }
}
