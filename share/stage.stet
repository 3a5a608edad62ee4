// Where a challenge stands. Only an open one can change.
pub table Stage | label: Str {
  open          | "Awaiting an answer"
  upheld        | "Upheld"
  rejected      | "Rejected"
  withdrawn     | "Withdrawn"
}

// Only this many of a day's challenges can be withdrawn, counting from its first. Every challenge
// is kept, so with no limit one owner could save more of them than a screen can load.
pub const withdrawable_per_day = 3
