// The terms and the lemma which show that a search ends.

part of search

// Counts the pairs of wheels whose tangent isn't settled.
spec fn unsettled(settled: Set<(Int, Int)>, wheel_count: Size) -> Int {
  claim result >= 0

  range_list(0, wheel_count).sum(a => unsettled_from(a, settled, wheel_count))
}

proof fn fewer_are_unsettled(
  before: Set<(Int, Int)>,
  after: Set<(Int, Int)>,
  tangent: (Int, Int),
  wheel_count: Size,
) {
  require 0 <= tangent.0 < wheel_count, 0 <= tangent.1 < wheel_count
  require not before.has(tangent), after.has(tangent), every known in before { after.has(known) }

  claim unsettled(after, wheel_count) < unsettled(before, wheel_count)

  all = range_list(0, wheel_count)
  prove every a in 0..wheel_count {
    unsettled_from(a, after, wheel_count) <= unsettled_from(a, before, wheel_count)
  }

  prove identical(all[tangent.1], tangent.1)
  prove unsettled_from(tangent.0, after, wheel_count)
    < unsettled_from(tangent.0, before, wheel_count)
  prove identical(all[tangent.0], tangent.0)
}

spec fn unsettled_from(wheel: Int, settled: Set<(Int, Int)>, wheel_count: Size) -> Int {
  range_list(0, wheel_count).count(other => not settled.has((wheel, other)))
}
