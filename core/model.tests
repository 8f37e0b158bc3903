// A slow version of the package, written from SPEC.md. It calls nothing of the real code.

import ./order { Point }
import ./samples { restarted }

// Every way to store the same loop of points.
pub fn spellings(points: [Point]) -> List<List<Point>> {
  var found = [copy points].list()
  for start in 0..points.size {
    found.push(restarted(points, start))
    found.push(restarted(points, start).reversed())
  }

  found
}
