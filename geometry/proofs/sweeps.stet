// What stays true of the pending cutters during a sweep.

part of carving

// Whether it's a piece of this job's, and nothing that's been dropped from the list matters to it.
spec fn Job.has_pending(self, piece: Solid, pending: [Pending], cutters: [Solid]) -> Bool {
  @has_piece(piece, pending.map(next => next.index), cutters)
    and every next in pending { next.is_for(piece, cutters) }
}

// Whether it lists only its cutter's planes, and the piece is on or below all the others.
spec fn Pending.is_for(self, piece: Solid, cutters: [Solid]) -> Bool {
  @index < cutters.size
    and (every plane in @planes { cutters[@index].planes.has(plane) })
    and every plane in cutters[@index].planes {
      @planes.has(plane) or not piece.shape().has_corner(:above, plane)
    }
}
