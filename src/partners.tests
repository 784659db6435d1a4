import ./geometry { Point }

fn crowd(size: Size) -> List<Partner> {
  List.filled_by(size, link => Partner { link, pull: 1.0, is_opposite: false })
}

fn level(y: F64) -> Strand {
  Strand(Point { x: 0.0, y }, Point { x: 1.0, y }, 1.0, [], 1.5)
}

fn draws_of_copies(size: Size) -> List<F64> { draws_of(List.filled(size, level(0.0)), 0.6) }

test "each part of a crowd of copies pulls about as hard in the sample as it would in full" {
  size = each(200, 1000, 5000)
  kept = sample(crowd(size), draws_of_copies(size))
  expect (kept.size - sample_size).abs() <= 5

  period = each(2, 3, 4)
  for remainder in 0..period {
    pull = kept.filter(partner => partner.link % period == remainder).sum(partner => partner.pull)
    expect (pull * F64(period) / F64(size)).is_near(1.0, 0.15)
  }
}

test "links at round coordinates have evenly spread draws" {
  spacing = each(1.0, 0.001, 1e-9)
  draws = draws_of(List.filled_by(5000, i => level(F64(i) * spacing)), 0.5)
  tenth = F64(each(0..10))
  expect 430 < draws.count(draw => tenth <= draw * 10.0 < tenth + 1.0) < 570
}

test "a link that's added among parallel ones doesn't change their draws" {
  var strands = List.filled_by(200, i => level(F64(i) / 100.0))
  before = draws_of(strands, 0.6)
  strands.insert(51, level(0.505))
  var after = draws_of(strands, 0.6)
  _ = after.remove(51)
  expect after == before
}

test "a heavy partner is always kept, and doesn't crowd out the rest" {
  heavy = each(0, 1, 500, 999)
  var partners = crowd(1000)
  partners[heavy].pull = 1e9
  kept = sample(partners, draws_of_copies(1000))
  expect kept.has(partners[heavy])
  expect kept
    .filter(partner => partner.link != heavy)
    .sum(partner => partner.pull)
    .is_near(999.0, 60.0)
}

test "a link uses all of 96 partners, and a sample of any more" {
  draws = draws_of_copies(98)
  expect partners_of(level(0.0), List.filled(97, level(0.0)), draws[..97], 0.6) == crowd(96)
  expect partners_of(level(0.0), List.filled(98, level(0.0)), draws, 0.6)
    == sample(crowd(97), draws)
  expect sample(crowd(97), draws) != crowd(97)
}
