import bundling { Circle, Options }
import ./audit
import ./helpers { Stroke, at, draw, eastward, height_at_middle, westward }

test "each direction keeps to its right, in a bundle of its own" {
  strokes = [eastward(0.0), westward(2.0), eastward(10.0), westward(8.0)]
  drawing = draw(strokes, Options { lane_gap: 2.0 })
  expect drawing.bundles == [[0, 2], [1, 3]]
  for i, height in [4.0, 6.0, 4.0, 6.0] {
    expect height_at_middle(drawing.curves[i]).is_near(height, 0.01)
  }
}

test "a link and its reverse are parted, even at no strength" {
  options = Options { strength: each(0.0, 1.0), lane_gap: 0.5 }
  drawing = draw([eastward(0.0), westward(0.0)], options)
  expect drawing.curves.map(height_at_middle) == [-0.25, 0.25]
  expect drawing.bundles.is_empty()
}

test "links that never met aren't moved onto each other" {
  curves = draw([eastward(2.0), westward(-2.0)], Options { strength: 0.0, lane_gap: 4.0 }).curves
  expect curves.map(height_at_middle) == [2.0, -2.0]
}

test "opposite links that each move to their right can end up on one line, but in no bundle" {
  drawing = draw([eastward(0.4), westward(-0.4)], Options { strength: 0.0, lane_gap: 0.8 })
  for curve in drawing.curves {
    expect audit.gap(curve.points[curve.points.size / 2], at(50.0, 0.0)) <= 0.001
  }

  expect drawing.bundles.is_empty()
}

test "lanes keep half their gap where they pass a circle" {
  circle = Circle { center: at(50.0, -1.0), radius: 10.0 }
  curves = draw([eastward(0.0), westward(0.0)], Options { lane_gap: 2.0 }, [circle]).curves
  expect curves.map(curve => height_at_middle(curve).round_to(1)) == [9.0, 10.0]
}

test "opposite directions don't share a bundle, even if they have no room to part" {
  strokes = [eastward(0.0), westward(0.0), eastward(0.0), westward(0.0)]
  expect draw(strokes, Options { lane_gap: 2.0, max_detour: 1.0 }).bundles == [[0, 2], [1, 3]]
}

test "links that only cross keep to their right too" {
  crossing = Stroke { from: at(100.0, 10.0), to: at(0.0, -10.0) }
  curves = draw([eastward(0.0), crossing], Options { strength: 0.0, lane_gap: 2.0 }).curves
  expect curves.map(curve => height_at_middle(curve).round_to(1)) == [-1.0, 1.0]
}

test "a lane narrows toward its ends" {
  options = Options { strength: 0.0, lane_gap: 2.0 }
  path = draw([eastward(0.0), westward(0.0)], options).curves[1].points
  for point in path {
    if point.x < 5.0 or point.x > 95.0 { expect 0.0 <= point.y < 0.5 }
    if 15.0 < point.x < 85.0 { expect point.y.is_near(1.0, 1e-9) }
  }
}
