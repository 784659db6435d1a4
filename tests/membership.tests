import bundling { Circle, Options }
import ./helpers { Stroke, at, draw, eastward, westward }

test "links that gather in two places make two bundles, and a stray link is in neither" {
  stray = Stroke { from: at(50.0, -50.0), to: at(50.0, 50.0) }
  drawing = draw([eastward(0.0), eastward(55.0, 5.0), stray, westward(5.0), eastward(60.0)])
  expect drawing.bundles == [[0, 3], [1, 4]]
  expect drawing.curves.map(curve => curve.bundle) == [0, 1, none, 0, 1]
}

test "compatible links that never meet aren't a bundle, but two that coincide are" {
  expect draw([eastward(0.0), eastward(10.0)], Options { strength: 0.0 }).bundles.is_empty()
  expect draw([eastward(0.0), westward(0.0)], Options { strength: 0.0 }).bundles == [[0, 1]]
}

test "a link joins through a member, but a row of neighbors doesn't chain into one bundle" {
  row = List.filled_by(5, i => eastward(0.9 * F64(i)))
  expect draw(row, Options { strength: 0.0 }).bundles == [[0, 1], [2, 3, 4]]
}

fn are_bundled(a: Stroke, b: Stroke) -> Bool {
  drawing = draw([a, b], Options { strength: 0.0, min_score: 0.1 })
  drawing.bundles == [[0, 1]]
}

test "links are beside each other within 1% of the shorter one's length" {
  long = Stroke { from: at(-each(0.0, 50.0), 0.0), to: at(100.0, 0.0) }
  expect are_bundled(long, each(eastward(0.99), westward(0.99)))
  expect not are_bundled(long, each(eastward(1.01), westward(1.01)))
}

// These two found that comparing only 15 places could take a quarter of the way for a third.
test "links that overlap at their ends are a bundle if that's for a third of the way" {
  overlap = F64(each(2..50))
  next = Stroke { from: at(100.0 - overlap, 0.0), to: at(200.0 - overlap, 0.0) }

  // They're also beside each other for 1 past the overlap.
  if overlap + 1.0 < 100.0 / 3.0 { expect not are_bundled(eastward(0.0), next) }
  if overlap >= 34.0 { expect are_bundled(eastward(0.0), next) }
}

test "links that cross at a slight angle are a bundle if they're close for a third of the way" {
  close = F64(each(10..50))
  rise = 100.0 / close
  crossing = Stroke { from: at(0.0, -rise), to: at(100.0, rise) }
  if close <= 33.0 { expect not are_bundled(eastward(0.0), crossing) }
  if close >= 35.0 { expect are_bundled(eastward(0.0), crossing) }
}

test "the heaviest link leads its bundle" {
  row = List.filled_by(4, i => eastward(0.9 * F64(i), if i == 1 { 2.0 } else { 1.0 }))
  expect draw(row, Options { strength: 0.0 }).bundles == [[0, 1, 2, 3]]
}

test "a link between two bundles joins the one that it runs with for longer" {
  behind = Stroke { from: at(-50.0, -0.9), to: at(50.0, -0.9), weight: 3.0 }
  strokes = [behind, behind, eastward(0.9, 2.0), eastward(0.0)]
  expect draw(strokes, Options { strength: 0.0 }).bundles == [[0, 1], [2, 3]]
}

// A wall in front of x = 0, whose ends lean back this far for each step along it.
fn wall_at_start(lean: F64) -> List<Circle> {
  List.filled_by(21, i => {
    y = F64(i - 10) * 1.5
    Circle { center: at(4.0 - lean * y.abs(), y), radius: 1.2 }
  })
}

test "links that turn back to get around a wall, and then run together, are a bundle" {
  wall = wall_at_start(each(0.0, 0.5, 1.0))
  options = Options { lane_gap: each(0.0, 2.0) }
  other = each(eastward(0.1), Stroke { from: at(0.0, 0.1), to: at(100.0, 8.0) })
  expect draw([eastward(0.1), other], options, wall).bundles == [[0, 1]]
}

test "a link and its copy share a bundle, even if a closer leader comes between them" {
  behind = Stroke { from: at(-50.0, -0.9), to: at(50.0, -0.9), weight: 4.0 }
  strokes = [behind, eastward(0.0, 3.0), eastward(0.9, 2.0), each(eastward(0.0), westward(0.0))]
  curves = draw(strokes, Options { strength: 0.0 }).curves
  expect curves[1].bundle is not none and curves[1].bundle == curves[3].bundle
}
