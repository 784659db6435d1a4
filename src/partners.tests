import ./geometry { Point }

fn crowd(size: Size) -> List<Partner> {
  List.filled_by(size, link => Partner { link, pull: 1.0, is_opposite: false })
}

test "each part of a crowd pulls about as hard in the sample as it would in full" {
  size = each(200, 1000, 5000)
  kept = sample(crowd(size))
  expect (kept.size - sample_size).abs() <= 5

  period = each(2, 3, 4)
  for remainder in 0..period {
    pull = kept.filter(partner => partner.link % period == remainder).sum(partner => partner.pull)
    expect (pull * F64(period) / F64(size)).is_near(1.0, 0.15)
  }
}

test "a heavy partner is always kept, and doesn't crowd out the rest" {
  heavy = each(0, 1, 500, 999)
  var partners = crowd(1000)
  partners[heavy].pull = 1e9
  kept = sample(partners)
  expect kept.has(partners[heavy])
  expect kept
    .filter(partner => partner.link != heavy)
    .sum(partner => partner.pull)
    .is_near(999.0, 60.0)
}

test "a link uses all of 96 partners, and a sample of any more" {
  line = Strand(Point.zero(), Point { x: 1.0, y: 0.0 }, 1.0, [], 1.5)
  expect partners_of(96, List.filled(97, line), 0.6) == crowd(96)
  expect partners_of(97, List.filled(98, line), 0.6) == sample(crowd(97))
  expect sample(crowd(97)) != crowd(97)
}
