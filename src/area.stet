// An area drawn on a map, and how far a point is from it. The map is a flat grid of whole metres,
// so all of this is exact.
const max_corners = 256

pub type Coordinate = Int where -20_000_000 <= it <= 20_000_000
pub data Point { x: Coordinate, y: Coordinate }

// The last corner joins the first.
pub type Outline = List<(Coordinate, Coordinate)> where 3 <= it.size <= max_corners

data Edge { from: Point, to: Point }

// `low` and `high` are opposite corners of the smallest box around the edges.
pub type Area { edges: List<Edge>, low: Point, high: Point }

pub fn Area.new(outline: Outline) -> Area {
  (last_x, last_y) = outline[outline.size - 1]
  var from = Point { x: last_x, y: last_y }
  var edges = List<Edge>(), low = from, high = from
  for (x, y) in outline {
    to = Point { x, y }
    edges.push(Edge { from, to })
    low = Point { x: min(low.x, x), y: min(low.y, y) }
    high = Point { x: max(high.x, x), y: max(high.y, y) }
    from = to
  }

  Area { edges, low, high }
}

// The distance from the point to the area, rounded up. It's 0 inside the area and on its outline.
pub fn Area.distance_to(self, point: Point) -> Int {
  claim never panics
  claim result >= @least_distance_to(point)

  if @surrounds(point) { return @least_distance_to(point) }
  var squared = Int.max_value()
  for edge in @edges {
    to_edge = edge.squared_distance_to(point)
    if to_edge < squared { squared = Int(to_edge) }
  }

  max(root_rounded_up(squared), @least_distance_to(point))
}

// A quick lower bound on `distance_to`, which goes by the box around the area.
pub fn Area.least_distance_to(self, point: Point) -> Int {
  across = max(@low.x - point.x, point.x - @high.x)
  along = max(@low.y - point.y, point.y - @high.y)
  max(max(across, along), 0)
}

pub fn Area.is_within(self, metres: Int, point: Point) -> Bool {
  claim result == (@distance_to(point) <= metres)

  @least_distance_to(point) <= metres and @distance_to(point) <= metres
}

// This counts turns and not crossings, so that a hand-drawn loop which overlaps itself has no hole.
fn Area.surrounds(self, point: Point) -> Bool { @edges.sum(edge => edge.turns_around(point)) != 0 }

// 1 if the edge passes east of the point going north, -1 if it does going south, and otherwise 0.
fn Edge.turns_around(self, point: Point) -> Int {
  if @from.y <= point.y < @to.y and @cross(point) > 0 { return 1 }
  if @to.y <= point.y < @from.y and @cross(point) < 0 { return -1 }
  0
}

// The edge's length, times how far the point is to the left of its line.
fn Edge.cross(self, point: Point) -> Int {
  (@to.x - @from.x) * (point.y - @from.y) - (@to.y - @from.y) * (point.x - @from.x)
}

// The square of the distance to the nearest part of the edge, rounded up.
fn Edge.squared_distance_to(self, point: Point) -> i128 {
  claim result >= 0

  squared_length = squared_distance(@from, @to)
  along = (@to.x - @from.x) * (point.x - @from.x) + (@to.y - @from.y) * (point.y - @from.y)
  if along <= 0 { return squared_distance(@from, point) }
  if along >= squared_length { return squared_distance(@to, point) }

  cross = i128(@cross(point).abs())
  (cross * cross + squared_length - 1) / squared_length
}

fn squared_distance(a: Point, b: Point) -> Int {
  (a.x - b.x) * (a.x - b.x) + (a.y - b.y) * (a.y - b.y)
}

fn root_rounded_up(square: Int) -> Int {
  if square <= 0 { 0 } else { (square - 1).isqrt() + 1 }
}
