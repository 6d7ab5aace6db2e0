// Stops a script if something isn't so. A script is a program, so it can't use `expect`.
pub fn check(holds: Bool, problem: Str) {
  if not holds { panic("{problem}") }
}
