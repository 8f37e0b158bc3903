// Contours for the tests to share.

import ./order { Point }

pub fn on(x: i32, y: i32) -> Point { Point { x, y, on_curve: true } }

pub fn off(x: i32, y: i32) -> Point { Point { x, y, on_curve: false } }

pub fn restarted(points: [Point], start: Size) -> List<Point> {
  List.filled_by(points.size, at => points[(start + at) % points.size])
}

// Every contour of up to `max_size` points, drawn from just three so that ties and repeats abound.
pub fn small_contours(max_size: Size) -> List<List<Point>> {
  var contours: List<List<Point>> = [[]], next = 0
  while contours[next].size < max_size {
    for point in [off(0, 1), on(0, 1), on(1, -1)] { contours.push(contours[next] + [point]) }
    next += 1
  }

  contours
}
