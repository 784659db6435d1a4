import random
import ../strand { Strand }
import ./roads { Roads }

test "with few roads, every segment that a link could use is found" (seed: Int) {
  var rng = random.new(seed)
  merge_distance = 100.0.pow(rng.float())
  corridors = List.filled_by(20, _ => {
    // Round coordinates put many points exactly on the grid's lines.
    path = List.filled_by(4, _ => Point { x: F64(rng.below(30)), y: F64(rng.below(30)) } * 10.0)
    Corridor(Strand(path[0], path[3], 1.0, [], 100.0), path, merge_distance)
  })

  var laid = Roads(), atlas = Atlas(corridors.map(corridor => some(corridor)))
  for i, corridor in corridors {
    found = atlas.near(corridor)
    for segment in laid.all.flat_map(segments_of) {
      is_usable = not corridor.usable_parts(segment.from.point, segment.to.point).is_empty()
      expect found.has(segment) or not is_usable
    }

    _ = laid.add_way([:lay(corridor.curve.points)])
    atlas.add(laid.all[i], corridor)
  }
}
