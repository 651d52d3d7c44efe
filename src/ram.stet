// How the claims speak of parts of the board's RAM.

// The addresses that a queue or a list of timers takes.
pub spec data Span { address: Int, end: Int }

pub spec fn are_apart(a: Span, b: Span) -> Bool { a.end <= b.address or b.end <= a.address }

// Says that no byte differs outside from..to.
pub spec fn same_outside(a: [u8], b: [u8], from: Int, to: Int) -> Bool {
  a.size == b.size and every i in 0..a.size { from <= i < to or a[i] == b[i] }
}
