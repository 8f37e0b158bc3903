// A slow version of the package, written from SPEC.md. It calls nothing of the real code.

import ./order { Point }
import ./samples { restarted }

// Every way to store the same loop of points.
pub fn spellings(points: [Point]) -> List<List<Point>> {
  var found = [copy points].list()
  for start in 0..points.size {
    found.push(restarted(points, start))
    found.push(restarted(points, start).reversed())
  }

  found
}

// Pairs each contour of one glyph with a spelling of it in the other.
pub fn is_same_outline(a: [List<Point>], b: [List<Point>]) -> Bool {
  var unpaired = copy b
  for points in a {
    wanted = spellings(points)
    at = unpaired.find_where(other => wanted.has(other)) else return false
    _ = unpaired.remove(at)
  }

  unpaired.is_empty()
}

// Compares each glyph with the first of every group so far.
pub fn plain_groups(glyphs: [List<List<Point>>]) -> List<List<Int>> {
  var groups = List<List<Int>>()
  for index, glyph in glyphs {
    if groups.find_where(members => is_same_outline(glyphs[members[0]], glyph)) is some(at) {
      groups[at].push(index)
    } else {
      groups.push([index])
    }
  }

  groups
}
