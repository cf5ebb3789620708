// Each person has one role. Their account has it too, as a rank, which is what lets a moderator
// call the exports that take `Staff`.

pub table Role | rank: Int | label: Str {
  sibling      | 0         | "Sibling"
  moderator    | 5         | "Moderator"
}
