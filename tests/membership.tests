import bundling { Options }
import ./helpers { Stroke, at, draw, eastward, westward }

test "links that gather in two places make two bundles, and a stray link is in neither" {
  stray = Stroke { from: at(50.0, -50.0), to: at(50.0, 50.0) }
  drawing = draw([eastward(0.0), eastward(55.0, 5.0), stray, westward(5.0), eastward(60.0)])
  expect drawing.bundles == [[0, 3], [1, 4]]
  expect drawing.curves.map(curve => curve.bundle) == [0, 1, none, 0, 1]
}

test "compatible links that never meet aren't a bundle, but two that coincide are" {
  expect draw([eastward(0.0), eastward(10.0)], Options { strength: 0.0 }).bundles.is_empty()
  expect draw([eastward(0.0), westward(0.0)], Options { strength: 0.0 }).bundles == [[0, 1]]
}

test "a link joins through a member, but a row of neighbors doesn't chain into one bundle" {
  row = List.filled_by(5, i => eastward(0.9 * F64(i)))
  expect draw(row, Options { strength: 0.0 }).bundles == [[0, 1], [2, 3, 4]]
}
