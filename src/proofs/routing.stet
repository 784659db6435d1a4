// The terms and lemmas which show that a search is clear, and that it ends.

part of routing

// Whether each stop that follows another follows an earlier one.
spec fn are_chained(stops: [Stop]) -> Bool {
  every at, stop in stops {
    if stop.previous is some(previous) { 0 <= previous < at }
  }
}

// Counts the pairs of wheels whose tangent the search hasn't taken.
spec fn untraveled(traveled: Set<(Int, Int)>, wheel_count: Size) -> Int {
  claim result >= 0

  range_list(0, wheel_count).sum(a => untraveled_from(a, traveled, wheel_count))
}

proof fn fewer_are_untraveled(
  before: Set<(Int, Int)>,
  after: Set<(Int, Int)>,
  tangent: (Int, Int),
  wheel_count: Size,
) {
  require 0 <= tangent.0 < wheel_count, 0 <= tangent.1 < wheel_count
  require not before.has(tangent), after.has(tangent), every known in before { after.has(known) }

  claim untraveled(after, wheel_count) < untraveled(before, wheel_count)

  all = range_list(0, wheel_count)
  prove every a in 0..wheel_count {
    untraveled_from(a, after, wheel_count) <= untraveled_from(a, before, wheel_count)
  }

  prove identical(all[tangent.1], tangent.1)
  prove untraveled_from(tangent.0, after, wheel_count)
    < untraveled_from(tangent.0, before, wheel_count)
  prove identical(all[tangent.0], tangent.0)
}

proof fn fewer_are_unmet(before: [Bool], after: [Bool], new: Int) {
  require after.size == before.size, 0 <= new < before.size, not before[new], after[new]
  require every at, had in before {
    if had { after[at] }
  }

  claim after.count(has => not has) < before.count(has => not has)
}

spec fn untraveled_from(wheel: Int, traveled: Set<(Int, Int)>, wheel_count: Size) -> Int {
  range_list(0, wheel_count).count(other => not traveled.has((wheel, other)))
}
