// What a breaker, old or new, says that it's doing.

pub table State | label: Str {
  closed        | "closed"
  open          | "open"
  half_open     | "half-open"
}
