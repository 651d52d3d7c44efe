// How the claims speak of parts of the board's RAM.

// Says that no byte differs outside from..to.
pub spec fn same_outside(a: [u8], b: [u8], from: Int, to: Int) -> Bool {
  a.size == b.size and every i in 0..a.size { from <= i < to or a[i] == b[i] }
}
