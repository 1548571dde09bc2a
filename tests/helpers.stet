// What the tests in this folder and the scripts in test/ share.

// Returns the message that a call is refused with, or none if it isn't.
pub fn refusal<T, E: Shown>(call: fn() -> T fails E) -> Text? {
  _ = call() catch e { return "{e}" }
  none
}
