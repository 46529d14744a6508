// What the scripts here use in place of `expect`, which a built program doesn't have.

pub fn ensure(holds: Bool, rule: Str) {
  if not holds { panic("it isn't true that {rule}") }
}
