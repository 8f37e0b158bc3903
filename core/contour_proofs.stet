// Why two contours have the same canonical form exactly when they're the same loop, and why the
// fast path finds that form.

part of contour

pub proof fn canonical_decides_loop(a: [Point], b: [Point]) {
  claim (canonical(a) == canonical(b)) == same_loop(a, b)

  if same_loop(a, b) { same_loop_has_same_form(a, b) }
  if canonical(a) == canonical(b) {
    same_loop_is_symmetric(b, canonical(b))
    same_loop_is_transitive(a, canonical(a), b)
  }
}

proof fn same_loop_has_same_form(a: [Point], b: [Point]) {
  require same_loop(a, b)
  claim canonical(a) == canonical(b)

  if is_rotation(a, b) {
    reversal_keeps_rotation(a, b)
    rotation_has_same_least(a, b)
    rotation_has_same_least(a.reversed(), b.reversed())  // So both directions agree.
  } else {
    reversal_keeps_rotation(a.reversed(), b)  // This gives the pair for the other direction.
    rotation_has_same_least(a.reversed(), b)  // What's backward for a is forward for b,
    rotation_has_same_least(a, b.reversed())  // and the other way round.
  }
}

// Each one's least rotation is among the other's rotations, so neither comes first.
pub proof fn rotation_has_same_least(a: [Point], b: [Point]) {
  require is_rotation(a, b)
  claim least_rotation(a) == least_rotation(b)

  rotation_is_symmetric(a, b)
  rotation_is_transitive(a, b, least_rotation(b))
  rotation_is_transitive(b, a, least_rotation(a))  // The same holds from b's side.
  no_rotation_precedes_least(a, least_rotation(b))
  no_rotation_precedes_least(b, least_rotation(a))
}

proof fn no_rotation_precedes_least(points: [Point], other: [Point]) {
  require is_rotation(points, other)
  claim not precedes(other, least_rotation(points))
}

proof fn same_loop_is_symmetric(a: [Point], b: [Point]) {
  require same_loop(a, b)
  claim same_loop(b, a)

  if is_rotation(a, b) {
    rotation_is_symmetric(a, b)
  } else {
    reversal_keeps_rotation(a.reversed(), b)
  }
}

proof fn same_loop_is_transitive(a: [Point], b: [Point], c: [Point]) {
  require same_loop(a, b), same_loop(b, c)
  claim same_loop(a, c)

  reversed_twice(a)
  turned = if is_rotation(a, b) { a } else { a.reversed() }
  if is_rotation(b, c) {
    rotation_is_transitive(turned, b, c)
  } else {
    reversal_keeps_rotation(turned, b)
  }
}

pub proof fn rotation_is_symmetric(a: [Point], b: [Point]) {
  require is_rotation(a, b)
  claim is_rotation(b, a)

  prove every start in 0..=a.size {
    if rotated(a, start) == b { is_rotation(b, a) }
  } by {
    rotations_add(a, start, a.size - start)
  }
}

pub proof fn rotation_is_transitive(a: [Point], b: [Point], c: [Point]) {
  require is_rotation(a, b), is_rotation(b, c)
  claim is_rotation(a, c)

  prove every first in 0..=a.size {
    every second in 0..=a.size {
      if rotated(a, first) == b and rotated(b, second) == c { is_rotation(a, c) }
    }
  } by {
    rotations_add(a, first, second)
  }
}

proof fn reversal_keeps_rotation(a: [Point], b: [Point]) {
  require is_rotation(a, b)
  claim is_rotation(a.reversed(), b.reversed())

  prove every start in 0..=a.size {
    if rotated(a, start) == b { is_rotation(a.reversed(), b.reversed()) }
  } by {
    prove rotated(a.reversed(), a.size - start) == b.reversed()
  }
}

// Both directions start at the least point, so they first differ at its neighbors.
proof fn neighbors_decide_form(points: [Point], start: Int) {
  require is_sole_least(points, start)

  spec next = points[wrapped(start + 1, points.size)]
  spec previous = points[wrapped(start + points.size - 1, points.size)]

  claim if next < previous { canonical(points) == rotated(points, start) }
  claim if previous < next { canonical(points) == rotated(points, start + 1).reversed() }

  mirrored = points.size - 1 - start
  sole_least_is_the_start(points, start)
  sole_least_is_the_start(points.reversed(), mirrored)
  prove rotated(points.reversed(), mirrored) == rotated(points, start + 1).reversed()
  prove if next != previous {
    order.first_difference(least_rotation(points.reversed()), least_rotation(points)) == 1
  }
}

proof fn sole_least_is_the_start(points: [Point], start: Int) {
  require is_sole_least(points, start)
  claim least_rotation(points) == rotated(points, start)

  prove not precedes(rotated(points, start), least_rotation(points))
}
