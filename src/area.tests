import math { tau }
import random
import ./samples

fn distance(outline: Outline, x: Coordinate, y: Coordinate) -> Int {
  Area(outline).distance_to(Point { x, y })
}

const square: Outline = [(0, 0), (100, 0), (100, 100), (0, 100)]

test "the outline is part of the area" {
  expect distance(square, each(0, 50, 100), each(0, 50, 100)) == 0
  expect distance([(0, 0), (90, 30), (0, 30)], 30, 10) == 0
}

test "a distance is to the nearest edge or corner, rounded up" {
  expect distance(square, 50, 130) == 30
  expect distance(square, 130, 140) == 50
  expect distance(square, -1, -1) == 2
  expect distance([(0, 0), (1000, 1), (0, 1)], 1, 0) == 1
}

test "a notch is outside" {
  u: Outline = [(0, 0), (90, 0), (90, 90), (60, 90), (60, 30), (30, 30), (30, 90), (0, 90)]
  expect distance(u, 40, 80) == 10
  expect distance(u, 10, 30) == 0
}

test "a loop that's drawn twice around has no hole" {
  expect distance(square + square, 50, 50) == 0
}

test "a loop that's drawn the other way round leaves a hole" {
  outline: Outline = square + [(0, 0), (40, 40), (40, 60), (60, 60), (60, 40), (40, 40)]
  expect distance(outline, 50, 50) == 10 and distance(outline, 80, 50) == 0
}

test "an outline with no inside is a line or a spot" {
  expect distance([(0, 0), (50, 0), (100, 0)], 20, 7) == 7
  expect distance([(5, 5), (5, 5), (5, 5)], 8, 9) == 5
}

test "the edges of the map don't overflow" {
  far = 20_000_000
  expect distance([(-far, -far), (far, -far), (-far, far)], far, far) == 28_284_272
}

type Near = Int where -12 <= it <= 12

// Works in floats, from the angles that the edges span and the nearest point on each.
fn plain_distance(outline: Outline, x: Int, y: Int) -> F64 {
  var angle = 0.0, nearest = F64.infinity()
  for i, (from_x, from_y) in outline {
    (to_x, to_y) = outline[(i + 1) % outline.size]
    (ax, ay, bx, by) = (F64(from_x - x), F64(from_y - y), F64(to_x - x), F64(to_y - y))
    angle += (ax * by - ay * bx).atan2(ax * bx + ay * by)

    (dx, dy) = (bx - ax, by - ay)
    length = dx * dx + dy * dy
    share = if length == 0.0 { 0.0 } else { (-(ax * dx + ay * dy) / length).clamp(0.0, 1.0) }
    nearest = min(nearest, ((ax + share * dx).powi(2) + (ay + share * dy).powi(2)).sqrt())
  }

  if angle.abs() > 1.0 { 0.0 } else { nearest }
}

test "distances agree with trigonometry" (first: [(Near, Near); 3], more: [(Near, Near)]) {
  var corners = List<(Coordinate, Coordinate)>()
  for (x, y) in first { corners.push((x, y)) }
  for (x, y) in more.first_items(5) { corners.push((x, y)) }

  for x in -14..=14 by 2 {
    for y in -15..=15 by 3 {
      expect F64(distance(corners, x, y)) == (plain_distance(corners, x, y) - 1e-9).ceil()
    }
  }
}

// A wobbly loop around (0, 0), which goes round `laps` times, clockwise if that's negative.
fn hand_drawn(edit rng: random.Rng, corners: Size, laps: Int) -> Outline {
  List.filled_by(corners, i => {
    (angle, radius) = (tau * F64(laps * i) / F64(corners), 100.0 + 100.0 * rng.float())
    x = (radius * angle.cos()).to_int_clamped(-200, 200)
    y = (radius * angle.sin()).to_int_clamped(-200, 200)
    (Coordinate(x), Coordinate(y))
  })
}

test "a hand-drawn area agrees with trigonometry, beside each of its corners" {
  var rng = random.new(1)
  outline = hand_drawn(edit rng, each(17, 100, 255, 256), each(1, -1, 2))
  area = Area(outline)
  for (corner_x, corner_y) in outline {
    for reach in [3, 60] {
      (x, y) = (corner_x + rng.below(2 * reach) - reach, corner_y + rng.below(2 * reach) - reach)
      expect F64(area.distance_to(Point { x, y })) == (plain_distance(outline, x, y) - 1e-9).ceil()
    }
  }
}

test "every tooth of a comb with 256 corners is inside, and every gap is outside" {
  comb = samples.comb()
  first = each(0, 1, 129, 255)
  outline = comb[first..] + comb[..first]
  expect outline.size == 256
  for tooth in 0..64 {
    expect distance(outline, 100 * tooth + 20, 500) == 0
    expect distance(outline, 100 * tooth + 20, 1003) == 3
    expect distance(outline, 100 * tooth + 47, 500) == 7
    expect distance(outline, 100 * tooth - 9, 500) == 9
  }
}
