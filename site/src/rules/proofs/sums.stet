// A lemma that several proofs use.

pub proof fn sum_of_pieces<T: Exact, U: Exact>(
  items: [T],
  piece: fn(T) -> [U],
  figure: fn(U) -> Int,
) {
  claim items.flat_map(piece).sum(figure) == items.sum(item => piece(item).sum(figure))

  if items.size > 0 { sum_of_pieces(items[..items.size - 1], piece, figure) }
}
