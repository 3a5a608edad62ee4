// Where a challenge stands. Only an open one can change.
pub table Stage | label: Str {
  open          | "Awaiting an answer"
  upheld        | "Upheld"
  rejected      | "Rejected"
  withdrawn     | "Withdrawn"
}
