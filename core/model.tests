// A slow version of the package, written from SPEC.md. It calls nothing of the real code.

import ./labeling { Label }
import ./samples { restarted }
import ./shape { Contour, Glyph, Point }

// Every way to store the same loop of points.
pub fn spellings(points: [Point]) -> List<Contour> {
  var found = [copy points].list()
  for start in 0..points.size {
    found.push(restarted(points, start))
    found.push(restarted(points, start).reversed())
  }

  found
}

// Pairs each contour of one glyph with a spelling of it in the other.
pub fn is_same_outline(a: Glyph, b: Glyph) -> Bool {
  var unpaired = copy b
  for points in a {
    wanted = spellings(points)
    at = unpaired.find_where(other => wanted.has(other)) else return false
    _ = unpaired.remove(at)
  }

  unpaired.is_empty()
}

// Two labels are equal when they have the same numbers in the same order.
pub fn labels_agree(labels: [Label]?, a: Int, b: Int) -> Bool {
  given = labels else return true
  given[a].size == given[b].size and every at, number in given[a] { number == given[b][at] }
}

// Compares each glyph with the first of every group so far.
pub fn plain_groups(glyphs: [Glyph], labels: [Label]? = none) -> List<List<Int>> {
  var groups = List<List<Int>>()
  for index, glyph in glyphs {
    found = groups.find_where(members => {
      labels_agree(labels, members[0], index) and is_same_outline(glyphs[members[0]], glyph)
    })

    if found is some(at) { groups[at].push(index) } else { groups.push([index]) }
  }

  groups
}
