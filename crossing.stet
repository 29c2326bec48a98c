// Finds where a ring crosses itself. Such a ring would silently lose some of the land that it was
// meant to hold.

import ./boundary { corner_after, cross, crosses_itself }
import ./fence { Corner, Edge }
import ./geometry { Point }

part proofs/crossing

// Returns two edges that cross, in the ring's order.
pub fn find_crossing(ring: [Corner]) -> (Edge, Edge)? {
  claim (result is not none) == crosses_itself(ring)
  claim if result is some((first, second)) { is_crossing(ring, first, second) }

  edges = List.filled_by(ring.size, i => {
    Edge { from: ring[i], to: ring[if i + 1 < ring.size { i + 1 } else { 0 }] }
  })

  // From west to east, each edge is compared only with those that begin before it ends.
  var order = List.filled_by(edges.size, i => i)
  order.sort_by_int(i => west(edges[i]))
  for done, i in order {
    // No edge that's done crosses a later one.
    invariant every a in 0..done {
      every b in a + 1..order.size { not are_crossed(edges[order[a]], edges[order[b]]) }
    }

    for at in done + 1..order.size {
      j = order[at]
      if west(edges[j]) >= east(edges[i]) {
        prove every b in at..order.size { not are_crossed(edges[i], edges[order[b]]) } by {
          crossed_edges_overlap(edges[i], edges[order[b]])
        }

        break
      }

      proof straddling_is_crossing(edges[i], edges[j])
      if straddles(edges[i], edges[j]) and straddles(edges[j], edges[i]) {
        return (edges[min(i, j)], edges[max(i, j)])
      }
    }
  }

  proof every_pair_was_tried(ring, edges, order)
  none
}

fn west(edge: Edge) -> Int { min(edge.from.x, edge.to.x) }
fn east(edge: Edge) -> Int { max(edge.from.x, edge.to.x) }

// The edge's ends are on opposite sides of the other's line, and neither is on it.
fn straddles(edge: Edge, other: Edge) -> Bool {
  (from, to) = (other.side_of(edge.from.x, edge.from.y), other.side_of(edge.to.x, edge.to.y))
  (from < 0 and to > 0) or (from > 0 and to < 0)
}

// These are two of a ring's edges, in its order, and they cross.
pub spec fn is_crossing(ring: [Point], first: Edge, second: Edge) -> Bool {
  are_crossed(first, second) and any i in 0..ring.size {
    any j in 0..i { is_edge(ring, j, first) and is_edge(ring, i, second) }
  }
}

spec fn is_edge(ring: [Point], i: Int, edge: Edge) -> Bool {
  require 0 <= i < ring.size

  edge.from == ring[i] and edge.to == corner_after(ring, i)
}

spec fn are_crossed(a: Edge, b: Edge) -> Bool { cross(a.from, a.to, b.from, b.to) }
