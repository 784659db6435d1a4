// Puts links in an order of their own, so that the caller's can't change the picture.
//
// Sums round by the order of their terms, ties go to the earlier link, and the ink depends on what
// was drawn first. So the work is all done on sorted links, and only its result is put back.

import ./geometry { Point }
import ./input { Link }
import ./membership { are_together, times_listed }

// A link, apart from how it and its points are numbered.
pub data Span { from: Point, to: Point, weight: F64 }

pub fn spans_of(points: [Point], links: [Link]) -> List<Span> {
  proved require every link in links { 0 <= link.from < points.size and 0 <= link.to < points.size }

  links.map(link => Span { from: points[link.from], to: points[link.to], weight: link.weight })
}

// Only links that are identical, bit for bit, have the same key. Unlike `Strand.is_copy_of`, it
// tells 0 from -0. A curve keeps the very bits of its ends, so if such copies tied, the caller's
// order would decide which of them comes first, and whose ends a shared stretch gets.
//
// Between the same places the heaviest link comes first, so that one of weight 0 doesn't change the
// draws of the rest.
fn Span.sort_key(self) -> (u64, u64, u64, u64, u64) {
  (
    @from.x.ordered_bits(),
    @from.y.ordered_bits(),
    @to.x.ordered_bits(),
    @to.y.ordered_bits(),
    (-@weight).ordered_bits(),
  )
}

// A link's position is its place in the caller's list, and its rank is its place in the sorted one.
pub type Order { pub readonly positions: List<Int>, pub readonly ranks: List<Int> }
  claim @ranks.size == @positions.size
  claim every rank, position in @positions {
    0 <= position < @ranks.size and @ranks[position] == rank
  }
  claim every position, rank in @ranks {
    0 <= rank < @positions.size and @positions[rank] == position
  }

pub fn Order.new(spans: [Span]) -> Order {
  claim result.positions.size == spans.size
  claim is_permutation(result.sorted(spans), spans) and result.sorted(spans).sorted(comes_before)

  positions = List.filled_by(spans.size, i => i).sorted_by(i => spans[i].sort_key())
  var ranks = List.filled(spans.size, 0)
  for rank, position in positions { ranks[position] = rank }
  spec all = List.filled_by(spans.size, i => i)
  prove is_permutation(positions, all)
  prove identical(all.map(i => spans[i]), spans)
  proof permutation_map(positions, all, i => spans[i])
  Order { positions, ranks }
}

pub fn Order.sorted(self, spans: [Span]) -> List<Span> {
  proved require spans.size == @positions.size

  @positions.map(position => spans[position])
}

fn Order.positions_of(self, ranks: [Int]) -> List<Int> {
  proved require every rank in ranks { 0 <= rank < @positions.size }

  claim result.size == ranks.size and @are_same_links(result, ranks)
  claim every link: Int { result.count_of(link) == ranks.count_of(@rank_of(link)) }

  ranks.map(rank => @positions[rank])
}

// Turns groups of ranks into groups of positions. Each is in order, as are their first positions.
pub fn Order.relisted(self, groups: [List<Int>]) -> List<List<Int>> {
  proved require every ranks in groups {
    ranks.size >= 2 and every rank in ranks { 0 <= rank < @positions.size }
  }

  proved require every rank: Int { times_listed(rank, groups) <= 1 }

  claim never panics
  claim every link: Int { times_listed(link, result) <= 1 }
  claim every links in result {
    links.size >= 2 and any ranks in groups { @are_same_links(links, ranks) }
  }

  claim every a, first in @ranks {
    every b, second in @ranks {
      are_together(a, b, result) == are_together(first, second, groups)
    }
  }

  moved = groups.map(ranks => @positions_of(ranks))
  prove every link: Int {
    times_listed(link, moved) == times_listed(@rank_of(link), groups)
  }

  in_order(moved)
}

fn in_order(take bundles: List<List<Int>>) -> List<List<Int>> {
  proved require every links in bundles { links.size >= 2 }

  claim every links in result {
    any unsorted in old bundles { is_permutation(links, unsorted) }
  }

  claim every a: Int {
    every b: Int {
      are_together(a, b, result) == are_together(a, b, old bundles)
    }
  }

  claim every link: Int {
    times_listed(link, result) == times_listed(link, old bundles)
  }

  for at in 0..bundles.size {
    invariant bundles.size == (old bundles).size

    bundles[at].sort()
  }

  bundles.sorted_by(links => links[0])
}

spec fn Order.rank_of(self, position: Int) -> Int { @ranks.get(position) else -1 }

pub spec fn Order.are_same_links(self, positions: [Int], ranks: [Int]) -> Bool {
  (every link in positions { 0 <= link < @ranks.size and ranks.has(@ranks[link]) })
    and every rank in ranks {
      0 <= rank < @positions.size and positions.has(@positions[rank])
    }
}

spec fn comes_before(a: Span, b: Span) -> Bool { a.sort_key() < b.sort_key() }

// The same links have just one sorted order, since only identical ones tie.
pub proof fn sorts_alike(a: [Span], b: [Span]) {
  require is_permutation(a, b)

  claim identical(Order(a).sorted(a), Order(b).sorted(b))

  prove every x: Span {
    every y: Span { comes_before(x, y) or comes_before(y, x) or identical(x, y) }
  }
}
