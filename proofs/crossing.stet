part of crossing

proof fn straddling_is_crossing(a: Edge, b: Edge) {
  claim are_crossed(a, b) == (straddles(a, b) and straddles(b, a))
  claim are_crossed(a, b) == are_crossed(b, a)
}

proof fn crossed_edges_overlap(a: Edge, b: Edge) {
  claim if are_crossed(a, b) { west(b) < east(a) }

  spec (p, q, r, s) = (a.from, a.to, b.from, b.to)
  spec whole = (q.x - p.x) * (s.y - r.y) - (q.y - p.y) * (s.x - r.x)
  spec first = (r.x - p.x) * (s.y - r.y) - (r.y - p.y) * (s.x - r.x)
  spec second = (r.x - p.x) * (q.y - p.y) - (r.y - p.y) * (q.x - p.x)

  // The point where they cross is as far east along one as along the other.
  prove p.x * whole + (q.x - p.x) * first == r.x * whole + (s.x - r.x) * second
}

proof fn every_pair_was_tried(ring: [Point], edges: [Edge], order: [Int]) {
  require edges.size == ring.size, every i in 0..ring.size { is_edge(ring, i, edges[i]) }
  require every i in order { 0 <= i < ring.size }, every i in 0..ring.size { order.has(i) }
  require every a in 0..order.size {
    every b in a + 1..order.size { not are_crossed(edges[order[a]], edges[order[b]]) }
  }

  claim not crosses_itself(ring)

  prove every i in 0..ring.size {
    every j in 0..i { not are_crossed(edges[j], edges[i]) }
  }
}
