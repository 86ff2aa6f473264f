// Every test that needs the figures shares these. They're in the order of `Animal.all`.
pub const figures = Animal.all.map(cut_figure)

test "every hole is inside its piece" {
  for part in cut_figure(each(Animal.all)).parts {
    corners = part.cutout.holes.flat_map(hole => hole.corners)
    expect corners.filter(corner => part.cutout.edge.depth_of(corner) <= 0.0) == []
  }
}

test "every pin goes through both of the pieces that it joins" {
  parts = cut_figure(each(Animal.all)).parts
  loose = parts.filter(part => {
    pieces = [part.cutout, parts[part.bone.parent else 0].cutout]
    pieces.any(piece => piece.edge.depth_of(part.bone.pin) <= 0.0)
  })

  expect loose.map(part => part.bone.pin) == []
}
