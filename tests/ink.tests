import bundling { Circle, Ink, Options }
import random
import ./audit { visible_length }
import ./helpers { Stroke, at, draw, eastward, westward }

test "a lone link's ink is its length, at any angle" {
  angle = F64(each(0..24) * 15).to_radians()
  ink = draw([Stroke { from: at(0.0, 0.0), to: at(angle.cos(), angle.sin()) * 100.0 }]).ink
  expect ink.straight.is_near(100.0, 0.01) and ink.saved() == 0.0
}

test "links that already coincide count once" {
  expect draw([eastward(0.0), westward(0.0)]).ink == Ink { straight: 100.0, curved: 100.0 }
}

test "a drawing with no length has no ink, and saves none" {
  dot = Stroke { from: at(1.0, 1.0), to: at(1.0, 1.0) }
  ink = draw(List.filled(each(0, 2), dot)).ink
  expect ink == Ink { straight: 0.0, curved: 0.0 } and ink.saved() == 0.0
}

test "ten links that share most of their way save most of their ink" {
  ink = draw(List.filled_by(10, i => eastward(F64(i) * 0.77))).ink
  expect ink.straight == 1000.0
  expect 0.7 < ink.saved() < 0.9
}

test "a detour alone costs ink" {
  drawing = draw([eastward(0.0)], Options {}, [Circle { center: at(50.0, 0.0), radius: 25.0 }])
  expect drawing.ink.curved.is_near(drawing.curves[0].length(), 0.2)
  expect drawing.ink.saved() < -0.1
}

test "lines overlap if they share a cell of a grid that's 1000 across" {
  options = Options { strength: 0.0 }
  expect draw([eastward(0.0), eastward(0.09)], options).ink.straight == 100.0
  expect draw([eastward(0.0), eastward(0.11)], options).ink.straight == 200.0
}

test "two links that meet on a line of the grid save about as much as two that meet beside it" {
  on_line = draw([eastward(0.0), eastward(15.0)]).ink.saved()
  beside = draw([eastward(0.0), eastward(15.1)]).ink.saved()
  expect beside > 0.25 and on_line.is_near(beside, 0.05)
}

test "one very long link hides the ink that others save, and leaves their curves alone" {
  pair = draw([eastward(0.0), eastward(10.0)])
  expect pair.ink.saved().is_near(0.35, 0.01)

  long = Stroke { from: at(0.0, 1000.0), to: at(0.0, 1e6) }
  drawing = draw([eastward(0.0), eastward(10.0), long])
  expect drawing.curves[..2] == pair.curves and drawing.bundles == pair.bundles
  expect drawing.ink.saved() == 0.0
}

// Round coordinates put bundles on the grid's lines, and along its diagonals.
test "the ink is the length of line that can be seen, wherever the grid falls" (seed: Int) {
  var rng = random.new(seed)
  slope = F64(rng.between(-2, 2)) / 2.0
  is_upright = rng.below(2) == 0
  strokes = List.filled_by(rng.between(2, 4), _ => {
    y = F64(rng.below(21))
    (from, to) = (at(0.0, y), at(100.0, y + 100.0 * slope))
    if is_upright {
      Stroke { from: at(from.y, from.x), to: at(to.y, to.x) }
    } else {
      Stroke { from, to }
    }
  })

  // A cell is 0.1 to 0.12 wide. Lines two cells apart are surely distinct, and lines a quarter of a
  // cell apart surely aren't.
  drawing = draw(strokes)
  paths = drawing.curves.map(curve => curve.points)
  expect drawing.ink.curved >= visible_length(paths, 0.24) * 0.99
  expect drawing.ink.curved <= visible_length(paths, 0.025) * 1.01
}
