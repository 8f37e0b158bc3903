import ./samples { off, on, restarted, small_contours }

test least_start {
  []                                       => 0
  [on(5, 5)]                               => 0
  [on(3, 0), on(1, 0), on(2, 0)]           => 1
  [on(1, 0), on(2, 0), off(1, 0)]          => 2
  [on(1, 0), on(3, 0), on(1, 0), on(2, 0)] => 2
  [on(2, 0), on(1, 0), on(2, 0), on(1, 0)] => 1
}

test "it picks the same start as trying them all" {
  for points in small_contours(7) {
    rotations = List.filled_by(points.size, start => restarted(points, start))
    expect least_start(points) == (rotations.find_min_by(rotation => rotation[..]) else 0)
  }
}
