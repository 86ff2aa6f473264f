test "every hole in the scenery is inside its piece" {
  for piece in each(Scenery.all).cutouts() {
    corners = piece.holes.flat_map(hole => hole.corners)
    expect corners.filter(corner => piece.edge.depth_of(corner) <= 0.0) == []
  }
}
