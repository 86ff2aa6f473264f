import ./punches { dot, slit }

const square = "0,0! 0,100! 100,100! 100,0!"

test "a shape knows its area, and how deep a point is in it" {
  edge = Outline(square)
  expect edge.area() == 10000.0
  expect edge.depth_of(Vector(30.0, 90.0)) == 10.0
  expect edge.depth_of(Vector(-3.0, -4.0)) == -5.0
}

test "the knife curves past a point that isn't marked" {
  round = Outline(square.replace("!", ""))
  expect round.depth_of(Vector(10.0, 10.0)) < 0.0
  expect round.depth_of(Vector(50.0, 2.0)) > 0.0
}

test "a pattern keeps clear of the edge, and of earlier holes" {
  // The rows have two dots, three and two.
  expect Cutout(square).patterned(dot(5.0), 40.0).holes.size == 7
  expect Cutout(square).patterned(dot(8.0), 40.0).holes.size == 5
  expect Cutout(square, [dot(9.0).at(50.0, 50.0)]).patterned(dot(5.0), 40.0).holes.size == 1 + 6
}

test "an edge is drawn clockwise and a hole the other way, however they were written" {
  piece = Cutout("0,9! 9,0! 0,0!", [slit("1,1! 3,1! 1,3!")])
  expect piece.path() == "M0.0,0.0 9.0,0.0 0.0,9.0ZM1.0,3.0 3.0,1.0 1.0,1.0Z"
}
