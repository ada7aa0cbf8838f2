// Lemmas about adding up over an area, which the schedule's proofs share.
import ./area { Area, all_sites, total }

pub proof fn sum_of_pieces<T: Exact, U: Exact>(
  items: [T],
  piece: fn(T) -> [U],
  figure: fn(U) -> Int,
) {
  claim items.flat_map(piece).sum(figure) == items.sum(item => piece(item).sum(figure))

  if items.size > 0 { sum_of_pieces(items[..items.size - 1], piece, figure) }
}

pub proof fn the_sites_take_the_amenity_land(area: Area) {
  claim all_sites(area).sum(site => site.land)
    == total(area, block => block.sites.sum(site => site.land))

  prove every part in area.parts {
    all_sites(part).sum(site => site.land)
      == total(part, block => block.sites.sum(site => site.land))
  } by {
    the_sites_take_the_amenity_land(part)
  }

  sum_of_pieces(area.parts, part => all_sites(part), site => site.land)
}

pub proof fn sums_agree<A: Exact, B: Exact>(a: [A], f: fn(A) -> Int, b: [B], g: fn(B) -> Int) {
  require a.size == b.size, every index in 0..a.size { f(a[index]) == g(b[index]) }
  claim a.sum(f) == b.sum(g)

  if a.size > 0 { sums_agree(a[..a.size - 1], f, b[..b.size - 1], g) }
}
