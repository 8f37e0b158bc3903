// Contours and glyphs for the tests to share.

import random
import ./order { Point }
import ./recipe { Direction, Recipe, Source, Turn }

pub fn on(x: i32, y: i32) -> Point { Point { x, y, on_curve: true } }

pub fn off(x: i32, y: i32) -> Point { Point { x, y, on_curve: false } }

pub fn restarted(points: [Point], start: Size) -> List<Point> {
  List.filled_by(points.size, at => points[(start + at) % points.size])
}

// Every contour of up to `max_size` points, drawn from just three so that ties and repeats abound.
pub fn small_contours(max_size: Size) -> List<List<Point>> {
  var contours: List<List<Point>> = [[]], next = 0
  while contours[next].size < max_size {
    for point in [off(0, 1), on(0, 1), on(1, -1)] { contours.push(contours[next] + [point]) }
    next += 1
  }

  contours
}

// Stores the same outline another way, with each contour's start, direction and place chosen anew.
pub fn scrambled(glyph: [List<Point>], edit rng: random.Rng) -> List<List<Point>> {
  var contours = List<List<Point>>()
  for points in glyph {
    moved = restarted(points, rng.below(points.size + 1))
    contours.push(if rng.below(2) == 0 { moved } else { moved.reversed() })
  }

  rng.shuffle(edit contours)
  contours
}

// Every glyph of up to two contours that have up to `max_size` points each.
pub fn small_glyphs(max_size: Size) -> List<List<List<Point>>> {
  contours = small_contours(max_size)
  var glyphs: List<List<List<Point>>> = [[]]
  for first in contours {
    glyphs.push([first])
    for second in contours { glyphs.push([first, second]) }
  }

  glyphs
}

// Each source is a contour and a start.
pub fn recipe_of(
  turn: Turn,
  offset: (Int, Int),
  direction: Direction,
  sources: [(Int, Int)],
) -> Recipe {
  Recipe {
    turn,
    offset,
    direction,
    sources: sources.map(((contour, start)) => Source { contour, start }),
  }
}
