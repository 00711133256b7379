// Lets a test compare the words of a refusal.

// Returns "accepted", or else the reason why `attempt` is refused.
pub fn outcome<T, E: Shown>(attempt: fn() -> T fails E) -> Text {
  _ = attempt() catch e { return "{e}" }
  "accepted"
}
