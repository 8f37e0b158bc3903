// Glyph and glyphs for the tests to share.

import random
import ./copy_model { plain_turn }
import ./labeling { Label }
import ./pose { Level }
import ./recipe { Direction, Recipe, Source, Turn }
import ./shape { Contour, Glyph, Point }

pub fn on(x: i32, y: i32) -> Point { Point { x, y, on_curve: true } }

pub fn off(x: i32, y: i32) -> Point { Point { x, y, on_curve: false } }

pub fn restarted(points: [Point], start: Size) -> Contour {
  List.filled_by(points.size, at => points[(start + at) % points.size])
}

// Every contour of up to `max_size` points, drawn from just three so that ties and repeats abound.
pub fn small_contours(max_size: Size) -> List<Contour> {
  var contours: List<Contour> = [[]], next = 0
  while contours[next].size < max_size {
    for point in [off(0, 1), on(0, 1), on(1, -1)] { contours.push(contours[next] + [point]) }
    next += 1
  }

  contours
}

// Stores the same outline another way, with each contour's start, direction and place chosen anew.
pub fn scrambled(glyph: Glyph, edit rng: random.Rng) -> Glyph {
  var contours = Glyph()
  for points in glyph {
    moved = restarted(points, rng.below(points.size + 1))
    contours.push(if rng.below(2) == 0 { moved } else { moved.reversed() })
  }

  rng.shuffle(edit contours)
  contours
}

// Every glyph of up to two contours that have up to `max_size` points each.
pub fn small_glyphs(max_size: Size) -> List<Glyph> {
  contours = small_contours(max_size)
  var glyphs: List<Glyph> = [[]]
  for first in contours {
    glyphs.push([first])
    for second in contours { glyphs.push([first, second]) }
  }

  glyphs
}

// Labels drawn from a few that are easily confused, so that many are equal and many nearly are.
pub fn similar_labels(count: Size, edit rng: random.Rng) -> List<Label> {
  choices: List<Label> = [[], [0], [Int.min_value()], [0, -1], [-1, 0]]
  List.filled_by(count, _ => choices[rng.below(choices.size)])
}

// Gives one of just `count` fingerprints, so that most forms collide.
pub fn colliding_fingerprint(form: Glyph, count: Size) -> u64 {
  u64(form.sum(points => points.size) % count)
}

// Each source is a contour and a start.
pub fn recipe_of(
  turn: Turn,
  offset: (Int, Int),
  direction: Direction,
  sources: [(Int, Int)],
) -> Recipe {
  Recipe {
    turn,
    offset,
    direction,
    sources: sources.map(((contour, start)) => Source { contour, start }),
  }
}

// Makes a copy at this level, with each choice in its recipe made at random.
pub fn random_copy(glyph: Glyph, level: Level, edit rng: random.Rng) -> Glyph {
  turn = if level == :turned { rng.below(8) } else { 0 }
  all = glyph.flat_map(points => points.map(point => plain_turn(point, turn)))
  dx = if level == :in_place { 0 } else { random_shift(all.map(place => place.0), edit rng) }
  dy = if level == :in_place { 0 } else { random_shift(all.map(place => place.1), edit rng) }
  is_backward = rng.below(2) == 0

  var contours = Glyph()
  for points in glyph {
    made = restarted(points, rng.below(points.size + 1)).map(point => {
      (x, y) = plain_turn(point, turn)
      Point { ..point, x: i32(x + dx), y: i32(y + dy) }
    })

    contours.push(if is_backward { made.reversed() } else { made })
  }

  rng.shuffle(edit contours)
  contours
}

// Takes the coordinates to either end of their range, or as near as it can to where they are.
fn random_shift(coordinates: [Int], edit rng: random.Rng) -> Int {
  least = i32.min_value() - (coordinates.min() else return 0)
  most = i32.max_value() - (coordinates.max() else return 0)
  [least, most, 0, 0, 1, -2][rng.below(6)].clamp(least, most)
}

// A glyph with few different points, and often with contours that repeat themselves or each other,
// or that are each other's turns. So it tends to have many recipes for the same copy.
pub fn symmetric_glyph(edit rng: random.Rng) -> Glyph {
  var glyph = Glyph()
  for _ in 0..rng.below(3) {
    run = List.filled_by(rng.below(4), _ => Point {
      x: i32(rng.below(3) - 1),
      y: i32(rng.below(3) - 1),
      on_curve: rng.below(4) != 0,
    })

    points = [run, run + run, run + run + run, run + run.reversed()][rng.below(4)]
    glyph.push(points)
    for _ in 0..rng.below(3) {
      turn = rng.below(8)
      other = points.map(point => {
        (x, y) = plain_turn(point, turn)
        Point { ..point, x: i32(x), y: i32(y) }
      })

      glyph.push(if rng.below(2) == 0 { other } else { other.reversed() })
    }
  }

  glyph
}
