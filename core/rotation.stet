// Finds the start point that puts a closed contour first in order.

import ./order { first_difference, precedes }
import ./shape { Contour, Point }

// Returns the start of the least rotation, or the first such start if the contour repeats itself.
//
// Two starts are compared point by point. When they differ, the one that lost is ruled out along
// with every start in the run that matched, so even a contour of near-repeats takes linear time.
pub fn least_start(points: [Point]) -> Size {
  claim result == first_least_start(points, points.size)
  claim terminates

  // No contour can make the search slow. It reads at most three pairs of points for each point.
  claim point_after.calls.size <= 6 * points.size

  // This keeps that count honest, since a search that went round `point_after` would meet it too.
  claim point_after.calls.size >= 2 * (points.size - 1)

  spec answer = first_least_start(points, points.size)
  size = points.size
  var best = 0, rival = 1, matched = 0
  while rival < size and matched < size {
    invariant 0 <= best < rival and 0 <= matched <= size
    invariant answer == best or answer >= rival
    invariant if rival < size {
      first_difference(rotated(points, best), rotated(points, rival)) >= matched
    }

    invariant point_after.calls.size >= 2 * (rival + matched - 1)
    invariant point_after.calls.size <= 2 * (best + rival + matched - 1)
    invariant point_after.calls.size <= 6 * size

    ours = point_after(points, best, matched)
    theirs = point_after(points, rival, matched)
    if ours == theirs {
      matched += 1
    } else if ours < theirs {
      proof loser_is_ruled_out(points, best, rival, matched)
      rival += matched + 1
      matched = 0
    } else {
      proof loser_is_ruled_out(points, rival, best, matched)
      best = max(best + matched + 1, rival)
      rival = best + 1
      matched = 0
    }
  }

  proof if rival < size { repeat_is_ruled_out(points, best, rival) }
  best
}

// The search reads every point through this, so that a claim can count its work.
fn point_after(points: [Point], start: Size, steps: Size) -> Point {
  require start < points.size, steps < points.size

  at = start + steps
  points[if at < points.size { at } else { at - points.size }]
}

// The rest of this file is only for the proofs.

// The same loop of points, beginning at `start`.
pub spec fn rotated(points: [Point], start: Int) -> Contour {
  require 0 <= start <= points.size
  claim result.size == points.size
  claim every at in 0..points.size { result[at] == points[wrapped(start + at, points.size)] }

  points[start..] + points[..start]
}

// Brings back an index that has gone past the end by less than a lap.
pub spec fn wrapped(at: Int, size: Int) -> Int {
  if at < size { at } else { at - size }
}

// The plain version of `least_start`, which tries each of the first `count` starts in turn.
pub spec fn first_least_start(points: [Point], count: Int) -> Int {
  require 0 <= count <= points.size
  decreases count
  claim 0 <= result, result < count or result == 0
  claim every start in 0..count {
    not precedes(rotated(points, start), rotated(points, result))
  }

  claim every start in 0..result { precedes(rotated(points, result), rotated(points, start)) }

  if count <= 1 { return 0 }
  best = first_least_start(points, count - 1)
  if precedes(rotated(points, count - 1), rotated(points, best)) { count - 1 } else { best }
}

pub proof fn rotations_add(points: [Point], first: Int, second: Int) {
  require 0 <= first <= points.size, 0 <= second <= points.size
  claim rotated(rotated(points, first), second)
    == rotated(points, wrapped(first + second, points.size))
}

// Each start in the loser's run is beaten by the start that's as far into the winner's run.
proof fn loser_is_ruled_out(points: [Point], winner: Int, loser: Int, matched: Int) {
  require 0 <= winner < points.size, 0 <= loser < points.size, 0 <= matched < points.size
  require first_difference(rotated(points, winner), rotated(points, loser)) == matched
  require rotated(points, winner)[matched] < rotated(points, loser)[matched]
  claim not (loser <= first_least_start(points, points.size) <= loser + matched)

  answer = first_least_start(points, points.size)
  if loser <= answer <= loser + matched {
    shift = answer - loser
    other = wrapped(winner + shift, points.size)
    prove first_difference(rotated(points, other), rotated(points, answer)) == matched - shift
  }
}

// If two starts give the same rotation, each start from the second on repeats an earlier one.
proof fn repeat_is_ruled_out(points: [Point], first: Int, second: Int) {
  require 0 <= first < second < points.size, rotated(points, first) == rotated(points, second)
  claim first_least_start(points, points.size) < second

  answer = first_least_start(points, points.size)
  if answer >= second {
    rotations_add(points, first, answer - second)
    rotations_add(points, second, answer - second)
  }
}
