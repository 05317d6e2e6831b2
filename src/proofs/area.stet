// Why the distances that area.stet works out are the true ones.
part of area

// ## The nearest spot on one edge

proof fn square_is_nonnegative(n: Int) { claim n * n >= 0 }

// If the point is behind the edge's start, no spot is nearer than the start.
proof fn start_is_nearest(ex: Int, ey: Int, px: Int, py: Int, part: Int, whole: Int, most: Int) {
  require part >= 0, whole > 0, ex * px + ey * py <= 0
  require squared_gap(ex, ey, px, py, part, whole) <= most * whole * whole
  claim px * px + py * py <= most
}

// No spot is nearer than the edge's line.
proof fn line_is_nearest(ex: Int, ey: Int, px: Int, py: Int, part: Int, whole: Int, most: Int) {
  require whole > 0, squared_gap(ex, ey, px, py, part, whole) <= most * whole * whole
  claim (ex * py - ey * px) * (ex * py - ey * px) <= most * (ex * ex + ey * ey)

  (length, cross) = (ex * ex + ey * ey, ex * py - ey * px)
  slide = part * length - whole * (ex * px + ey * py)
  gap = squared_gap(ex, ey, px, py, part, whole)
  prove gap * length == cross * cross * whole * whole + slide * slide
  prove slide * slide >= 0
  mul_monotonic(gap, most * whole * whole, length)
}

// The foot of the perpendicular is just as near as the line.
proof fn foot_is_on_line(ex: Int, ey: Int, px: Int, py: Int, most: Int) {
  require (ex * py - ey * px) * (ex * py - ey * px) <= most * (ex * ex + ey * ey)
  claim squared_gap(ex, ey, px, py, ex * px + ey * py, ex * ex + ey * ey)
    <= most * (ex * ex + ey * ey) * (ex * ex + ey * ey)
}

proof fn rounding_up_keeps_bound(amount: Int, divisor: Int, most: Int) {
  require amount >= 0, divisor > 0
  claim ((amount + divisor - 1) / divisor <= most) == (amount <= most * divisor)
}

proof fn line_is_no_further_than_start(edge: Edge, point: Point) {
  require squared_distance(edge.from, edge.to) > 0
  claim (edge.cross(point) * edge.cross(point) + squared_distance(edge.from, edge.to) - 1)
      / squared_distance(edge.from, edge.to)
    <= squared_distance(edge.from, point)

  (ex, ey) = (edge.to.x - edge.from.x, edge.to.y - edge.from.y)
  (px, py) = (point.x - edge.from.x, point.y - edge.from.y)
  line_is_nearest(ex, ey, px, py, 0, 1, px * px + py * py)
  square_is_nonnegative(edge.cross(point))
}

proof fn no_spot_is_nearer(edge: Edge, share: Share, metres: Int, point: Point) {
  require edge.is_near_at(share, metres, point)
  claim edge.squared_distance_to(point) <= metres * metres

  (ex, ey) = (edge.to.x - edge.from.x, edge.to.y - edge.from.y)
  (px, py) = (point.x - edge.from.x, point.y - edge.from.y)
  (length, along, most) = (ex * ex + ey * ey, ex * px + ey * py, metres * metres)
  if along <= 0 {
    start_is_nearest(ex, ey, px, py, share.part, share.whole, most)
  } else if along >= length {
    start_is_nearest(-ex, -ey, px - ex, py - ey, share.whole - share.part, share.whole, most)
  } else {
    line_is_nearest(ex, ey, px, py, share.part, share.whole, most)
    square_is_nonnegative(edge.cross(point))
    rounding_up_keeps_bound(edge.cross(point) * edge.cross(point), length, most)
  }
}

proof fn passes_at(edge: Edge, share: Share, metres: Int, point: Point) {
  require edge.is_near_at(share, metres, point)
  claim edge.passes_within(metres, point)
}

proof fn a_spot_is_that_near(edge: Edge, metres: Int, point: Point) {
  require edge.squared_distance_to(point) <= metres * metres
  claim edge.passes_within(metres, point)

  (ex, ey) = (edge.to.x - edge.from.x, edge.to.y - edge.from.y)
  (px, py) = (point.x - edge.from.x, point.y - edge.from.y)
  (length, along, most) = (ex * ex + ey * ey, ex * px + ey * py, metres * metres)
  if along <= 0 {
    passes_at(edge, Share { part: 0, whole: 1 }, metres, point)
  } else if along >= length {
    passes_at(edge, Share { part: 1, whole: 1 }, metres, point)
  } else {
    square_is_nonnegative(edge.cross(point))
    rounding_up_keeps_bound(edge.cross(point) * edge.cross(point), length, most)
    foot_is_on_line(ex, ey, px, py, most)
    passes_at(edge, Share { part: along, whole: length }, metres, point)
  }
}

// ## The box around the area

// If both ends are over `metres` to one side of the point, so is each spot between them.
proof fn stays_to_one_side(start: Int, end: Int, part: Int, whole: Int, metres: Int) {
  require 0 <= part <= whole, whole > 0, 0 <= metres < min(start, end)
  claim (start * whole + (end - start) * part) * (start * whole + (end - start) * part)
    > metres * metres * whole * whole

  offset = start * whole + (end - start) * part
  product_grows(metres * whole + 1, metres * whole + 1, offset, offset)
}

proof fn some_end_is_near(start: Int, end: Int, part: Int, whole: Int, metres: Int) {
  require 0 <= part <= whole, whole > 0, metres >= 0
  require (start * whole + (end - start) * part) * (start * whole + (end - start) * part)
    <= metres * metres * whole * whole
  claim min(start, end) <= metres and max(start, end) >= -metres

  if min(start, end) > metres { stays_to_one_side(start, end, part, whole, metres) }
  if max(start, end) < -metres { stays_to_one_side(-start, -end, part, whole, metres) }
}

proof fn near_an_edge_is_near_the_box(
  area: Area,
  edge: Edge,
  share: Share,
  metres: Int,
  point: Point,
) {
  require is_in_box(edge.from, area.low, area.high), is_in_box(edge.to, area.low, area.high)
  require metres >= 0, edge.is_near_at(share, metres, point)
  claim area.least_distance_to(point) <= metres

  across = (edge.from.x - point.x) * share.whole + (edge.to.x - edge.from.x) * share.part
  up = (edge.from.y - point.y) * share.whole + (edge.to.y - edge.from.y) * share.part
  square_is_nonnegative(across)
  square_is_nonnegative(up)
  some_end_is_near(edge.from.x - point.x, edge.to.x - point.x, share.part, share.whole, metres)
  some_end_is_near(edge.from.y - point.y, edge.to.y - point.y, share.part, share.whole, metres)
}

spec fn side(corner: Point, point: Point) -> Int {
  if corner.y > point.y { 1 } else { 0 }
}

// The crossings of a row cancel out, apart from where the path begins and ends.
proof fn crossings_cancel(edges: [Edge], count: Int, point: Point) {
  require 0 < count <= edges.size, is_closed(edges)
  require every edge in edges {
    winding(edge, point) == side(edge.to, point) - side(edge.from, point)
  }

  claim windings(edges[..count], point)
    == side(edges[count - 1].to, point) - side(edges[0].from, point)

  if count > 1 { crossings_cancel(edges, count - 1, point) }
}

proof fn inside_is_in_the_box(area: Area, point: Point) {
  require not is_in_box(point, area.low, area.high)
  claim windings(area.edges(), point) == 0

  // From west of the box, every crossing of the point's row counts. From elsewhere, none does.
  prove every edge in area.edges() {
    winding(edge, point)
      == if point.x < area.low.x { side(edge.to, point) - side(edge.from, point) } else { 0 }
  }

  if point.x < area.low.x { crossings_cancel(area.edges(), area.edges().size, point) }
}

// ## The whole area

// Edges that stay on one side of the point's row don't go round it.
proof fn one_side_adds_nothing(area: Area, start: Int, end: Int, point: Point) {
  require 0 <= start <= end <= area.corners.size
  require every at in start..end {
    side(area.corners[at].point(), point) == side(area.start_of_edge(start), point)
  }

  claim windings(area.edges()[..end], point) == windings(area.edges()[..start], point)

  if start < end { one_side_adds_nothing(area, start, end - 1, point) }
}

proof fn edge_distance_is_true(area: Area, edge: Edge, metres: Int, point: Point) {
  require is_in_box(edge.from, area.low, area.high),
    is_in_box(edge.to, area.low, area.high),
    metres >= 0
  claim edge.passes_within(metres, point) == (edge.squared_distance_to(point) <= metres * metres)
  claim if edge.passes_within(metres, point) { area.least_distance_to(point) <= metres }

  if edge.squared_distance_to(point) <= metres * metres { a_spot_is_that_near(edge, metres, point) }
  prove every share: Share {
    if edge.is_near_at(share, metres, point) {
      edge.squared_distance_to(point) <= metres * metres and area.least_distance_to(point) <= metres
    }
  } by {
    no_spot_is_nearer(edge, share, metres, point)
    near_an_edge_is_near_the_box(area, edge, share, metres, point)
  }
}

proof fn nearest_edge_decides(area: Area, squared: Int, metres: Int, point: Point) {
  require metres >= 0, windings(area.edges(), point) == 0
  require every edge in area.edges() { squared <= edge.squared_distance_to(point) }
  require any edge in area.edges() { squared == edge.squared_distance_to(point) }
  claim (max(root_rounded_up(squared), area.least_distance_to(point)) <= metres)
    == area.reaches(point, metres)

  prove every edge in area.edges() {
    edge.passes_within(metres, point) == (edge.squared_distance_to(point) <= metres * metres)
      and if edge.passes_within(metres, point) { area.least_distance_to(point) <= metres }
  } by {
    edge_distance_is_true(area, edge, metres, point)
  }
}
