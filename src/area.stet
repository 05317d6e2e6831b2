// An area drawn on a map, and how far a point is from it. The map is a flat grid of whole metres,
// so all of this is exact.
part proofs/area

const max_corners = 256

pub type Coordinate = Int where -20_000_000 <= it <= 20_000_000
pub data Point { x: Coordinate, y: Coordinate }

// The last corner joins the first.
pub type Outline = List<(Coordinate, Coordinate)> where 3 <= it.size <= max_corners

data Edge { from: Point, to: Point }

// A Point in half the space, since thousands of open calls may each hold a whole outline.
data Corner { x: NarrowCoordinate, y: NarrowCoordinate }
type NarrowCoordinate = i32 where -20_000_000 <= it <= 20_000_000

fn Corner.point(self) -> Point { Point { x: @x, y: @y } }

// `low` and `high` are opposite corners of the smallest box around the outline.
pub type Area { corners: List<Corner>, low: Point, high: Point }
  claim @corners.size > 0
  claim every corner in @corners { is_in_box(corner.point(), @low, @high) }

pub fn Area.new(outline: Outline) -> Area {
  claim result.follows(outline)

  corners = outline.map(((x, y)) => Corner { x: i32(x), y: i32(y) })
  var low = corners[0].point(), high = low
  for corner in corners {
    low = Point { x: min(low.x, corner.x), y: min(low.y, corner.y) }
    high = Point { x: max(high.x, corner.x), y: max(high.y, corner.y) }
  }

  Area { corners, low, high }
}

// The edge that ends at this corner.
fn Area.edge(self, at: Size) -> Edge {
  require at < @corners.size

  Edge { from: @start_of_edge(at), to: @corners[at].point() }
}

fn Area.start_of_edge(self, at: Size) -> Point {
  require at <= @corners.size

  @corners[if at == 0 { @corners.size - 1 } else { at - 1 }].point()
}

// The distance from the point to the area, rounded up. It's 0 inside the area and on its outline.
pub fn Area.distance_to(self, point: Point) -> Int {
  claim never panics
  claim result >= @least_distance_to(point)
  claim every metres: Int {
    if metres >= 0 { (result <= metres) == @reaches(point, metres) }
  }

  proof if not is_in_box(point, @low, @high) { inside_is_in_the_box(self, point) }
  if @surrounds(point) { return @least_distance_to(point) }
  var squared = Int.max_value(), from = @start_of_edge(0)
  for at, corner in @corners {
    invariant from == @start_of_edge(at)

    // `squared` is to the nearest of the edges so far.
    invariant every done in @edges()[..at] { squared <= done.squared_distance_to(point) }
    invariant if at == 0 {
      squared == Int.max_value()
    } else {
      any done in @edges()[..at] { squared == done.squared_distance_to(point) }
    }

    to_edge = Edge { from, to: corner.point() }.squared_distance_to(point)
    if to_edge < squared { squared = Int(to_edge) }
    from = corner.point()
  }

  prove every metres: Int {
    if metres >= 0 {
      (max(root_rounded_up(squared), @least_distance_to(point)) <= metres)
        == @reaches(point, metres)
    }
  } by {
    nearest_edge_decides(self, squared, metres, point)
  }

  max(root_rounded_up(squared), @least_distance_to(point))
}

// A quick lower bound on `distance_to`, which goes by the box around the area.
pub fn Area.least_distance_to(self, point: Point) -> Int {
  across = max(@low.x - point.x, point.x - @high.x)
  along = max(@low.y - point.y, point.y - @high.y)
  max(max(across, along), 0)
}

pub fn Area.is_within(self, metres: Int, point: Point) -> Bool {
  claim result == (@distance_to(point) <= metres)

  @least_distance_to(point) <= metres and @distance_to(point) <= metres
}

// This counts turns and not crossings, so that a hand-drawn loop which overlaps itself has no hole.
fn Area.surrounds(self, point: Point) -> Bool {
  claim result == (windings(@edges(), point) != 0)

  // Only the edges that cross the point's row can count, so this goes from one to the next.
  var turns = 0, at = 0
  loop {
    invariant 0 <= at <= @corners.size and turns == windings(@edges()[..at], point)
    decreases @corners.size - at

    is_north = @start_of_edge(at).y > point.y
    skipped = @corners[at..].find_where(corner => (corner.y > point.y) != is_north)
    proof one_side_adds_nothing(self, at, at + (skipped else @corners.size - at), point)
    at += skipped else break
    turns += @edge(at).turns_around(point)
    at += 1
  }

  turns != 0
}

// 1 if the edge passes east of the point going north, -1 if it does going south, and otherwise 0.
fn Edge.turns_around(self, point: Point) -> Int {
  claim result == winding(self, point)

  if @from.y <= point.y < @to.y and @cross(point) > 0 { return 1 }
  if @to.y <= point.y < @from.y and @cross(point) < 0 { return -1 }
  0
}

// The edge's length, times how far the point is to the left of its line.
fn Edge.cross(self, point: Point) -> Int {
  (@to.x - @from.x) * (point.y - @from.y) - (@to.y - @from.y) * (point.x - @from.x)
}

// The square of the distance to the nearest part of the edge, rounded up.
fn Edge.squared_distance_to(self, point: Point) -> i128 {
  claim 0 <= result <= Int.max_value()

  squared_length = squared_distance(@from, @to)
  along = (@to.x - @from.x) * (point.x - @from.x) + (@to.y - @from.y) * (point.y - @from.y)
  if along <= 0 { return squared_distance(@from, point) }
  if along >= squared_length { return squared_distance(@to, point) }

  proof line_is_no_further_than_start(self, point)
  cross = i128(@cross(point).abs())
  (cross * cross + squared_length - 1) / squared_length
}

fn squared_distance(a: Point, b: Point) -> Int {
  (a.x - b.x) * (a.x - b.x) + (a.y - b.y) * (a.y - b.y)
}

fn root_rounded_up(square: Int) -> Int {
  if square <= 0 { 0 } else { (square - 1).isqrt() + 1 }
}

// ## What an area is

spec fn Area.edges(self) -> List<Edge> {
  opaque

  claim result.size == @corners.size and every at, edge in result { edge == @edge(at) }
  claim is_closed(result)
  claim every edge in result {
    is_in_box(edge.from, @low, @high) and is_in_box(edge.to, @low, @high)
  }

  range_list(0, @corners.size).map(at => @edge(at))
}

// The area has an edge from each corner to the next, and no others.
pub spec fn Area.follows(self, outline: Outline) -> Bool {
  @edges().size == outline.size and every i, edge in @edges() {
    edge.from == corner_before(outline, i) and edge.to == corner_before(outline, i + 1)
  }
}

// The last corner comes before the first.
spec fn corner_before(outline: Outline, index: Int) -> Point {
  (x, y) = outline[if 0 < index <= outline.size { index - 1 } else { outline.size - 1 }]
  Point { x, y }
}

spec fn is_closed(edges: [Edge]) -> Bool {
  edges.size > 0
    and edges[0].from == edges[edges.size - 1].to
    and every i in 1..edges.size { edges[i].from == edges[i - 1].to }
}

spec fn is_in_box(point: Point, low: Point, high: Point) -> Bool {
  low.x <= point.x <= high.x and low.y <= point.y <= high.y
}

// The outline goes round the point, or passes within `metres` of it.
pub spec fn Area.reaches(self, point: Point, metres: Int) -> Bool {
  opaque
  windings(@edges(), point) != 0 or any edge in @edges() { edge.passes_within(metres, point) }
}

// How many times the outline goes round the point, anticlockwise.
spec fn windings(edges: [Edge], point: Point) -> Int { edges.sum(edge => winding(edge, point)) }

spec fn winding(edge: Edge, point: Point) -> Int {
  if passes_east(edge.from, edge.to, point) {
    1
  } else if passes_east(edge.to, edge.from, point) {
    -1
  } else {
    0
  }
}

// Whether a line that runs north from `south` to `north` crosses the point's row to the east of it.
spec fn passes_east(south: Point, north: Point, point: Point) -> Bool {
  (to_row, past_row) = (point.y - south.y, north.y - point.y)
  to_row >= 0
    and past_row > 0
    and south.x * past_row + north.x * to_row > point.x * (to_row + past_row)
}

// The spot that's `part / whole` of the way along an edge.
spec data Share { part: Int, whole: Int }

spec fn Edge.passes_within(self, metres: Int, point: Point) -> Bool {
  any share: Share { @is_near_at(share, metres, point) }
}

spec fn Edge.is_near_at(self, share: Share, metres: Int, point: Point) -> Bool {
  (ex, ey) = (@to.x - @from.x, @to.y - @from.y)
  (px, py) = (point.x - @from.x, point.y - @from.y)
  0 <= share.part <= share.whole
    and share.whole > 0
    and squared_gap(ex, ey, px, py, share.part, share.whole)
      <= metres * metres * share.whole * share.whole
}

// Pythagoras, from (px, py) to a spot on the edge from (0, 0) to (ex, ey). Each length is
// multiplied by `whole`, so that there are no fractions.
spec fn squared_gap(ex: Int, ey: Int, px: Int, py: Int, part: Int, whole: Int) -> Int {
  (ex * part - px * whole) * (ex * part - px * whole)
    + (ey * part - py * whole) * (ey * part - py * whole)
}
