// The roads that links have laid, and how they're cut into the lines of a flow map.
//
// A link lays a road wherever it doesn't follow an earlier one, and takes all of that road. So
// wherever a leg ends, its link parts from the road's own, and that's a true end of a stretch.

import ../geometry { Point }
import ./course { Course, Place }
import ./layout { Layout, Step }

// A place on a road, which is given by its number.
pub data Junction { road: Int, place: Place }

// `junctions` has the places where its ends lie on earlier roads.
pub data Road { number: Int, course: Course, junctions: List<Junction> }

// A part of a road, in the direction in which a link takes it.
pub data Leg { road: Frozen<Road>, from: Place, to: Place }

pub fn Leg.is_forward(self) -> Bool { comes_before(@from, @to) }

pub fn Leg.length(self) -> F64 { (@to.along - @from.along).abs() }

pub fn Leg.reversed(self) -> Leg { Leg { road: @road, from: @to, to: @from } }

// Returns the same part of the road, in the road's own direction.
fn Leg.forward(self) -> Leg {
  if @is_forward() { self } else { @reversed() }
}

pub fn Leg.nearest(self, point: Point) -> Place {
  (first, last) = if @is_forward() { (@from, @to) } else { (@to, @from) }
  @road.course.nearest_between(point, first, last)
}

// Whether all of the leg comes before the junction, going by road and then along it.
pub fn Leg.ends_before(self, junction: Junction) -> Bool {
  (@road.number, max(@from.along, @to.along)) < (junction.road, junction.place.along)
}

pub fn Leg.passes(self, junction: Junction) -> Bool {
  @road.number == junction.road
    and min(@from.along, @to.along) < junction.place.along < max(@from.along, @to.along)
}

// Returns each segment of the road as a leg.
pub fn segments_of(road: Frozen<Road>) -> List<Leg> {
  List.filled_by(road.course.points.size - 1, i => Leg {
    road,
    from: road.course.corner(i),
    to: road.course.corner(i + 1),
  })
}

// Rounding can give two places the same distance along a road.
fn comes_before(a: Place, b: Place) -> Bool {
  (a.along, a.point.x, a.point.y) < (b.along, b.point.x, b.point.y)
}

// A link's way is planned as parts of roads to follow, and new paths between them.
pub type Move = follow(Leg) | lay(List<Point>)

pub type Roads { pub readonly all: List<Frozen<Road>> = [] }

pub fn Roads.new() -> Roads { Roads {} }

// Lays the new roads of a link's way, and returns all of its legs.
pub fn Roads.add_way(edit self, moves: [Move]) -> List<Leg> {
  var legs = List<Leg>()
  for i, move in moves {
    match move {
      :follow(leg) => add_leg(edit legs, leg)
      :lay(path) if path.size >= 2 => {
        var junctions = List<Junction>()
        if moves.get(i - 1) is some(:follow(leg)) {
          junctions.push(Junction { road: leg.road.number, place: leg.to })
        }

        if moves.get(i + 1) is some(:follow(leg)) {
          junctions.push(Junction { road: leg.road.number, place: leg.from })
        }

        road = Frozen.of(Road { number: @all.size, course: Course(path), junctions })
        @all.push(road)
        legs.push(Leg { road, from: road.course.start(), to: road.course.end() })
      }
      :lay(_) => {}
    }
  }

  legs
}

// A link that only touches a road, or that carries on along it, mustn't cut it.
fn add_leg(edit legs: List<Leg>, leg: Leg) {
  if leg.from.point == leg.to.point { return }
  if legs.last() is some(last) and last.road.number == leg.road.number and last.to == leg.from {
    legs[legs.size - 1].to = leg.to
  } else {
    legs.push(leg)
  }
}

// Cuts each road wherever a leg of these ways ends.
pub fn Roads.layout(self, ways: [List<Leg>]) -> Layout {
  claim result.ways.size == ways.size

  var ends = List<Junction>()
  for way in ways {
    for leg in way {
      for place in [leg.from, leg.to] { ends.push(Junction { road: leg.road.number, place }) }
    }
  }

  ends.sort_by(end => (end.road, end.place.along, end.place.point.x, end.place.point.y))
  var lines = List<List<Point>>(), starts = List<Junction>()
  for road in @all {
    first = ends.partition_point(end => end.road < road.number)
    for i in first + 1..ends.partition_point(end => end.road <= road.number) {
      line = road.course.between(ends[i - 1].place, ends[i].place)
      if line.any(point => point != line[0]) {
        lines.push(line)
        starts.push(ends[i - 1])
      }
    }
  }

  Layout { lines, ways: ways.map(way => way.flat_map(leg => steps_of(leg, starts))) }
}

// `starts` has the place at which each line starts, in order.
fn steps_of(leg: Leg, starts: [Junction]) -> List<Step> {
  forward = leg.forward()
  first = starts.partition_point(start => start.is_before(leg.road.number, forward.from))
  end = starts.partition_point(start => start.is_before(leg.road.number, forward.to))
  is_forward = leg.is_forward()
  List.filled_by(max(end - first, 0), i => Step {
    stretch: if is_forward { first + i } else { end - 1 - i },
    is_forward,
  })
}

fn Junction.is_before(self, road: Int, place: Place) -> Bool {
  @road < road or (@road == road and comes_before(@place, place))
}
