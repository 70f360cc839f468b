// Keeps the outermost points of a stream in a fixed set of directions.

pub module

must not panic

part proofs/outline

import ./convex
import ./corner
import ./directions { position_of }
import ./fraction
import ./measure
import ./plane
import ./proofs/areas { area_grows_with_points, area_is_held }
import ./proofs/diameters { diameter_grows_with_points, diameter_is_held }
import ./proofs/extremes {
  angles_go_round, are_extremes, extremes_keep_left, leads, picked_extremes_are_convex, wins_ties,
}
import ./proofs/gaps { flanks, some_pair_flanks }
import ./proofs/nesting {
  corners_keep_within, covers_are_no_farther, is_no_farther, more_points_cover, outer_covers,
  within_is_no_distance,
}
import ./proofs/scaling {
  enlarging_is_exact, enlarging_keeps_apart, enlarging_keeps_lead, is_enlarged, polygons_nest,
  whole_corners_stay,
}
import ./proofs/vectors { signs_multiply }
import ./proofs/widths { width_grows_with_points, width_is_held }
import ./ratio { Ratio, is_size, is_within_one_float, square_of, value_of }
import ./ring { after, is_picked, neighbors_differ, run_starts, successor, without_repeats }
import ./separation { is_rounded_down, is_rounded_up }
import ./sizes {
  area_is_at_least, area_is_at_most, area_of, area_of_corners, diameter_is_at_least,
  diameter_is_at_most, distance_is_at_least, distance_is_at_most, width_is_at_least,
  width_is_at_most,
}
import ./terms {
  Vector, ahead, along, corners_at, dot, enlarge, enlarged, is_behind, is_beyond, is_convex,
  is_enclosed, is_farthest, is_in_angle_order, is_in_lowest_terms, is_on_line, is_within,
  is_within_corners, lead, leaves_no_gap, numerators, place, places, scale_of, turn,
}

pub type Denominator = corner.Denominator

pub type Point = plane.Point
pub type Component = plane.Component
pub type Direction = plane.Direction
pub type Corner = corner.Corner
pub type Bounds = fraction.Bounds
pub type Margin = separation.Margin
pub type Directions = directions.Directions
pub type PerQuadrant = directions.PerQuadrant
pub type Unbounded = directions.Unbounded

// A summary of a stream of points. Summaries of the same points in the same directions are `==`.
pub type Outline {
  pub readonly directions: Directions,
  // The farthest point in each of `directions.list`. It's empty until a point has been added.
  pub readonly farthest: List<Point>,
}
  claim @farthest.size == 0 or @farthest.size == @directions.list.size
  claim every i, kept in @farthest {
    every other in @farthest { is_behind(other, kept, @directions.list[i]) }
  }

pub Outline is Equal

// Whether this is the summary of the points in `seen`: it has the farthest of them each way.
//
// The claims use it to speak of the whole stream, which isn't stored. A call that makes or changes
// a summary says which stream it then summarizes. A call that asks a question says that its answer
// is true of every stream that the summary could have come from.
pub spec fn Outline.summarizes(self, seen: [Point]) -> Bool {
  @farthest.size == (if seen.size == 0 { 0 } else { @directions.list.size })
    and every i, kept in @farthest { is_farthest(kept, @directions.list[i], seen) }
}

// Two summaries can't be merged, since neither knows how far it reaches in the other's directions.
pub data DifferentDirections {}

DifferentDirections is Shown {
  fn text(self) -> Text { "can't merge outlines that have different directions" }
}

// A summary can't be thinned to more directions than it has.
pub data MoreDirections { kept: Size, wanted: Size }

MoreDirections is Shown {
  fn text(self) -> Text {
    "can't thin an outline to {@wanted} directions, since it only has {@kept}"
  }
}

// A summary can't be thinned to a set with a direction that it lacks, since the farthest point that
// way may be gone. This is the first such direction, counterclockwise from the positive x axis.
pub data UnknownReach { direction: Direction }

UnknownReach is Shown {
  fn text(self) -> Text {
    "can't thin an outline that lacks the direction ({@direction.x}, {@direction.y})"
  }
}

// Where a point is, compared with the convex outline of the whole stream. Its boundary is inside.
pub type Verdict = inside | outside | undecided

// Whether the convex outlines of two whole streams come within a margin of each other. They can be
// near though no point of one stream is close to a point of the other.
pub type Proximity = near | apart | undecided

pub fn Outline.new(directions: Directions) -> Outline {
  claim result.directions == directions and result.summarizes([])

  Outline { directions, farthest: [] }
}

// Adds a point, in time proportional to the number of directions.
pub fn Outline.add(edit self, point: Point) {
  claim @directions == old @directions
  claim every seen: List<Point> {
    if (old self).summarizes(seen) { @summarizes(seen + [point]) }
  }

  @add_all([point])
}

pub fn Outline.add_all(edit self, points: [Point]) {
  claim @directions == old @directions
  claim every seen: List<Point> {
    if (old self).summarizes(seen) { @summarizes(seen + points) }
  }

  first = points.first() else return
  if @farthest.is_empty() { @farthest.grow_to(@directions.list.size, first) }
  spec before = @farthest
  for i, direction in @directions.list {
    invariant @farthest.size == before.size and @farthest[i..] == before[i..]
    invariant every k in 0..i {
      is_farthest(@farthest[k], @directions.list[k], [before[k]] + points)
    }

    @farthest[i] = direction.farthest(@farthest[i], points)
  }
}

// Makes this the summary of both streams. If it fails, nothing has changed.
pub fn Outline.merge(edit self, other: Outline) fails DifferentDirections {
  claim fails == (old @directions != other.directions)
  claim if fails { self == old self } else { @directions == old @directions }
  claim every ours: List<Point> {
    every theirs: List<Point> {
      if succeeds and (old self).summarizes(ours) and other.summarizes(theirs) {
        @summarizes(ours + theirs)
      }
    }
  }

  if @directions != other.directions { fail DifferentDirections {} }
  if other.farthest.is_empty() { return }
  if @farthest.is_empty() {
    @farthest = other.farthest
    return
  }

  spec before = @farthest
  for i, direction in @directions.list {
    invariant @farthest.size == before.size and @farthest[i..] == before[i..]
    invariant every k in 0..i {
      is_farthest(@farthest[k], @directions.list[k], [before[k], other.farthest[k]])
    }

    @farthest[i] = direction.farthest(@farthest[i], [other.farthest[i]])
  }
}

// Returns the summary of the same stream in some of this summary's directions. Any other set is
// refused whatever the points, so a choice of directions can be tried on an empty summary.
pub fn Outline.thinned(self, directions: Directions) -> Outline
    fails MoreDirections | UnknownReach {
  claim terminates
  claim if succeeds { result.directions == directions }
  claim every seen: List<Point> {
    if succeeds and @summarizes(seen) { result.summarizes(seen) }
  }

  claim (fails MoreDirections) == (directions.list.size > @directions.list.size)
  claim if directions.list.size <= @directions.list.size {
    succeeds == every direction in directions.list { @directions.list.has(direction) }
  }

  claim if fails UnknownReach { direction } {
    directions.list.first_where(theirs => not @directions.list.has(theirs)) == direction
  }

  (kept, wanted) = (@directions.list.size, directions.list.size)
  if wanted > kept { fail MoreDirections { kept, wanted } }

  positions = directions.list.map(direction => {
    position_of(@directions, direction) else fail UnknownReach { direction }
  })

  if @farthest.is_empty() { return Outline.new(directions) }
  Outline { directions, farthest: positions.map(at => @farthest[at]) }
}

// Returns the vertices of a convex polygon that lies within the outline of the whole stream. They
// run counterclockwise, with no repeats, so a segment has two and a single point has one.
pub fn Outline.inner(self) -> List<Point> {
  claim every seen: List<Point> {
    if @summarizes(seen) {
      every vertex in result { seen.has(vertex) }
    }
  }

  claim every kept in @farthest { result.has(kept) }
  claim is_convex(places(result)) by { inner_is_convex(self, result) }

  without_repeats(@farthest)
}

// Whether the line through one of the kept points cuts `query` off.
pub spec fn Outline.cuts_off(self, query: Point) -> Bool {
  any i, kept in @farthest { is_beyond(query, kept, @directions.list[i]) }
}

// Whether none of the lines cuts a vertex off.
pub spec fn Outline.has_behind_every_line(self, vertex: Corner) -> Bool {
  every i, kept in @farthest { lead(ahead(@directions.list[i]), vertex, kept) <= 0 }
}

// Returns the vertices of a convex polygon that holds every point of the stream. Its sides are the
// lines across each direction through its kept point. The vertices are listed as `inner`'s are.
pub fn Outline.outer(self) -> List<Corner> {
  claim every seen: List<Point> {
    if @summarizes(seen) {
      every point in seen { is_within_corners(point, result) }
    }
  } by {
    stream_is_never_cut_off(self, seen)
  }

  // It's no larger than the polygon that the lines make.
  claim every vertex in result { @has_behind_every_line(vertex) }
  claim every point: Point {
    is_within_corners(point, result) == (@farthest.size > 0 and not @cuts_off(point))
  }

  // It holds whatever is behind all the lines, even between whole points.
  claim every spot: Corner {
    if @farthest.size > 0 and @has_behind_every_line(spot) { is_enclosed(spot, result) }
  }

  claim is_convex(enlarged(result))

  // Every line touches the outline, so none is cut off, and only neighbors meet at a vertex.
  list = @directions.list
  corners = List.filled_by(@farthest.size, i => {
    next = after(i, list.size)
    corner.crossing(list[i], @farthest[i], list[next], @farthest[next])
  })

  vertices = without_repeats(corners)
  proof crossings_match_lines(self, corners, vertices)
  proof outer_is_convex(self, corners, vertices)
  vertices
}

// Bounds the whole stream's least breadth, between two parallel lines at any angle that hold it.
pub fn Outline.width(self) -> Bounds {
  claim terminates
  claim is_size(result.low) and is_size(result.high)
  claim every seen: List<Point> {
    if @summarizes(seen) {
      width_is_at_least(places(seen), square_of(result.low))
        and width_is_at_most(places(seen), square_of(result.high))
    }
  } by {
    polygons_nest(seen, @inner(), @outer())
    width_grows_with_points(places(@inner()), places(seen), square_of(result.low))
    width_is_held(places(seen), enlarged(@outer()), scale_of(@outer()), square_of(result.high))
  }

  // Neither bound is more than one float from its polygon's width.
  claim any above: F64 {
    is_within_one_float(result.low, above) and width_is_at_most(places(@inner()), square_of(above))
  }

  claim any below: F64 {
    is_within_one_float(below, result.high)
      and width_is_at_least(enlarged(@outer()), square_of(below).scaled(scale_of(@outer())))
  }

  between(measure.width(@inner_corners()), measure.width(@outer()))
}

// Bounds the greatest distance between two points of the stream.
pub fn Outline.diameter(self) -> Bounds {
  claim terminates
  claim is_size(result.low) and is_size(result.high)
  claim every seen: List<Point> {
    if @summarizes(seen) {
      diameter_is_at_least(places(seen), square_of(result.low))
        and diameter_is_at_most(places(seen), square_of(result.high))
    }
  } by {
    polygons_nest(seen, @inner(), @outer())
    diameter_grows_with_points(places(@inner()), places(seen), square_of(result.low))
    diameter_is_held(places(seen), enlarged(@outer()), scale_of(@outer()), square_of(result.high))
  }

  // Neither bound is more than one float from its polygon's diameter.
  claim any above: F64 {
    is_within_one_float(result.low, above)
      and diameter_is_at_most(places(@inner()), square_of(above))
  }

  claim any below: F64 {
    is_within_one_float(below, result.high)
      and diameter_is_at_least(enlarged(@outer()), square_of(below).scaled(scale_of(@outer())))
  }

  between(measure.diameter(@inner_corners()), measure.diameter(@outer()))
}

// Bounds the area of the whole stream's convex outline.
pub fn Outline.area(self) -> Bounds {
  claim terminates
  claim is_size(result.low) and is_size(result.high)
  claim every seen: List<Point> {
    if @summarizes(seen) {
      area_is_at_least(seen, value_of(result.low)) and area_is_at_most(seen, value_of(result.high))
    }
  } by {
    polygons_nest(seen, @inner(), @outer())
    area_grows_with_points(@inner(), seen, value_of(result.low))
    area_is_held(seen, enlarged(@outer()), scale_of(@outer()), value_of(result.high))
  }

  // Neither bound is more than one float and 2^-200 from its polygon's area.
  claim any above: F64 {
    is_within_one_float(result.low, above)
      and area_of(places(@inner())).is_nearly_at_most(value_of(above))
  }

  claim any below: F64 {
    is_within_one_float(below, result.high)
      and value_of(below).is_nearly_at_most(area_of_corners(@outer()))
  }

  between(measure.area(@inner_corners()), measure.area(@outer()))
}

// The outline is between the two polygons, and no polygon measures less than one that it holds.
fn between(inner: Bounds, outer: Bounds) -> Bounds { Bounds { low: inner.low, high: outer.high } }

fn Outline.inner_corners(self) -> List<Corner> {
  claim result == corners_at(@inner())
  claim scale_of(result) == 1 and enlarged(result) == places(@inner()) by {
    whole_corners_stay(result, @inner())
  }

  @inner().map(point => corner_at(point))
}

fn corner_at(point: Point) -> Corner { Corner { x: point.x, y: point.y } }

// Returns `:inside` for a point of the inner polygon, `:outside` for one that's beyond the outer
// polygon, and `:undecided` for one between them.
pub fn Outline.locate(self, query: Point) -> Verdict {
  claim every seen: List<Point> {
    if @summarizes(seen) and result == :inside { is_within(query, seen) }
  }

  claim every seen: List<Point> {
    if @summarizes(seen) and result == :outside { not is_within(query, seen) }
  }

  claim (result == :outside) == (@farthest.size == 0 or @cuts_off(query))
  claim (result == :inside) == is_within(query, @farthest) by {
    if @farthest.size > 0 {
      kept_are_extremes(self)
      extremes_keep_left(places(@farthest), @directions.list)
    }
  }

  if @farthest.is_empty() { return :outside }
  for i, direction in @directions.list {
    if direction.reach(query) > direction.reach(@farthest[i]) { return :outside }
  }

  if convex.polygon_has(@farthest, query) { :inside } else { :undecided }
}

// What a distance is measured to. A point is its own inner and outer polygon.
type Target = point(Point) | summary(read Outline)

fn Target.is_empty(self) -> Bool { self is :summary(other) and other.farthest.is_empty() }

fn Target.inner_corners(self) -> List<Corner> {
  match self {
    :point(point) => [corner_at(point)]
    :summary(other) => other.inner_corners()
  }
}

fn Target.outer(self) -> List<Corner> {
  match self {
    :point(point) => [corner_at(point)]
    :summary(other) => other.outer()
  }
}

// The full outlines are no closer than the outer polygons, and no farther than the inner ones.
fn Outline.bound_distance(self, target: Target) -> Bounds? {
  if @farthest.is_empty() or target.is_empty() { return none }
  Bounds {
    low: separation.distance(@outer(), target.outer()).low,
    high: separation.distance(@inner_corners(), target.inner_corners()).high,
  }
}

// So only the inner polygons can show that they're near, and only the outer ones that they're
// apart. This compares the exact distances, since `bound_distance` rounds them.
fn Outline.judge_distance(self, target: Target, margin: Margin) -> Proximity {
  if @farthest.is_empty() or target.is_empty() { return :apart }
  if separation.are_within(@inner_corners(), target.inner_corners(), margin) { return :near }
  if separation.are_within(@outer(), target.outer(), margin) { :undecided } else { :apart }
}

// Bounds the distance from a point to the whole stream's convex outline, which is 0 inside it.
// Returns none if the summary is empty.
pub fn Outline.distance_to_point(self, query: Point) -> Bounds? {
  spec target = corners_at([query])
  claim terminates
  claim (result is none) == (@farthest.size == 0)
  claim every seen: List<Point> {
    if @summarizes(seen) and result is some(bounds) {
      distance_is_at_least(corners_at(seen), target, square_of(bounds.low))
        and distance_is_at_most(corners_at(seen), target, square_of(bounds.high))
    }
  } by {
    polygons_bound_distance(self, seen, :point(query), [query])
  }

  claim if result is some(bounds) {
    is_rounded_down(bounds.low, @outer(), target)
      and is_rounded_up(bounds.high, corners_at(@inner()), target)
  }

  @bound_distance(:point(query))
}

// Returns `:inside` for a point that's at most `margin` from the inner polygon, `:outside` for one
// that's more than that from the outer polygon, and `:undecided` for any other.
pub fn Outline.locate_within(self, query: Point, margin: Margin) -> Verdict {
  spec target = corners_at([query])
  spec limit = Ratio { top: margin }.squared()
  claim terminates
  claim every seen: List<Point> {
    if @summarizes(seen) and result != :undecided {
      (result == :inside) == distance_is_at_most(corners_at(seen), target, limit)
    }
  } by {
    polygons_bound_distance(self, seen, :point(query), [query])
  }

  claim (result == :inside) == distance_is_at_most(corners_at(@inner()), target, limit)
  claim (result == :outside) == not distance_is_at_most(@outer(), target, limit) by {
    polygons_bound_distance(self, @farthest, :point(query), [query])
  }

  claim if margin == 0 { result == @locate(query) } by {
    within_is_no_distance(query, @outer())
    within_is_no_distance(query, corners_at(@inner()))
    corners_keep_within(query, @farthest, @inner())
  }

  match @judge_distance(:point(query), margin) {
    :near => :inside
    :apart => :outside
    :undecided => :undecided
  }
}

// Bounds the distance between the convex outlines of two whole streams, which is 0 if they meet.
// Their directions may differ. Returns none if either summary is empty.
pub fn Outline.distance_to(self, other: Outline) -> Bounds? {
  claim terminates
  claim (result is none) == (@farthest.size == 0 or other.farthest.size == 0)
  claim every ours: List<Point> {
    every theirs: List<Point> {
      if @summarizes(ours) and other.summarizes(theirs) and result is some(bounds) {
        distance_is_at_least(corners_at(ours), corners_at(theirs), square_of(bounds.low))
          and distance_is_at_most(corners_at(ours), corners_at(theirs), square_of(bounds.high))
      }
    }
  } by {
    polygons_bound_distance(self, ours, :summary(other), theirs)
  }

  claim if result is some(bounds) {
    is_rounded_down(bounds.low, @outer(), other.outer())
      and is_rounded_up(bounds.high, corners_at(@inner()), corners_at(other.inner()))
  }

  @bound_distance(:summary(other))
}

// Returns `:near` if the inner polygons are at most `margin` apart, `:apart` if the outer polygons
// are more than that apart, and `:undecided` otherwise.
pub fn Outline.proximity(self, other: Outline, margin: Margin) -> Proximity {
  spec limit = Ratio { top: margin }.squared()
  claim terminates
  claim every ours: List<Point> {
    every theirs: List<Point> {
      if @summarizes(ours) and other.summarizes(theirs) and result != :undecided {
        (result == :near) == distance_is_at_most(corners_at(ours), corners_at(theirs), limit)
      }
    }
  } by {
    polygons_bound_distance(self, ours, :summary(other), theirs)
  }

  claim (result == :near)
    == distance_is_at_most(corners_at(@inner()), corners_at(other.inner()), limit)
  claim (result == :apart) == not distance_is_at_most(@outer(), other.outer(), limit) by {
    polygons_bound_distance(self, @farthest, :summary(other), other.farthest)
  }

  @judge_distance(:summary(other), margin)
}
