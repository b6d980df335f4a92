// A lemma that several of the proofs share.

// If each item that's counted in one list has its match counted in the other, that count is no
// less.
pub proof fn count_is_no_less<A: Exact, B: Exact>(
  fewer: [A],
  more: [B],
  in_fewer: fn(A) -> Bool,
  in_more: fn(B) -> Bool,
) {
  require fewer.size == more.size
  require every at in 0..fewer.size {
    if in_fewer(fewer[at]) { in_more(more[at]) }
  }

  claim fewer.count(in_fewer) <= more.count(in_more)

  if fewer.size > 0 {
    last = fewer.size - 1
    count_is_no_less(fewer[..last], more[..last], in_fewer, in_more)
  }
}
