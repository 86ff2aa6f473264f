import ../rules/vector { Vector }

const steps_per_curve = 5

// A closed shape. Its corners always run clockwise.
pub type Outline { pub readonly corners: List<Vector> }

pub fn Outline.through(take corners: List<Vector>) -> Outline {
  if signed_area(corners) < 0.0 { corners.reverse() }
  Outline { corners }
}

// Reads a pattern such as "0,0! 40,-10 40,30". The knife goes right to a point that's marked with
// "!", and curves past any other, from halfway along one side to halfway along the next.
pub fn Outline.new(pattern: Str) -> Outline {
  marks = pattern.words().list().map(word => parse_mark(word) else panic("bad pattern: {word}"))
  var corners = List<Vector>()
  for place, mark in marks {
    if mark.is_sharp {
      corners.push(mark.point)
      continue
    }

    from = marks[(place - 1).floor_mod(marks.size)].end_of_curve(mark.point)
    to = marks[(place + 1) % marks.size].end_of_curve(mark.point)
    for step in 0..steps_per_curve {
      t = (F64(step) + 0.5) / F64(steps_per_curve)
      corners.push(mark.point + (from - mark.point) * (1.0 - t).powi(2) + (to - mark.point) * t * t)
    }
  }

  Outline.through(corners)
}

data Mark { point: Vector, is_sharp: Bool }

fn parse_mark(word: Str) -> Mark? {
  (x, some(y)) = (word.strip_suffix("!") else word).cut(',') else return none
  Mark { point: Vector(try x.to_float(), try y.to_float()), is_sharp: word.ends_with("!") }
}

fn Mark.end_of_curve(self, bend: Vector) -> Vector {
  if @is_sharp { @point } else { (@point + bend) / 2.0 }
}

fn signed_area(corners: [Vector]) -> F64 {
  var twice = 0.0
  for place, corner in corners { twice += corner.cross(corners[(place + 1) % corners.size]) }
  twice / 2.0
}

pub fn Outline.area(self) -> F64 { signed_area(@corners) }

pub fn Outline.moved(self, offset: Vector) -> Outline {
  Outline { corners: @corners.map(corner => corner + offset) }
}

// The top left and bottom right of the box around the shape.
pub fn Outline.bounds(self) -> (Vector, Vector) {
  var low = @corners[0], high = @corners[0]
  for corner in @corners {
    low = Vector(min(low.x, corner.x), min(low.y, corner.y))
    high = Vector(max(high.x, corner.x), max(high.y, corner.y))
  }

  (low, high)
}

// How far inside the shape a point is. It's negative for a point that's outside.
pub fn Outline.depth_of(self, point: Vector) -> F64 {
  var nearest = 1e9, is_inside = false
  for place, from in @corners {
    to = @corners[(place + 1) % @corners.size]
    side = to - from
    along = ((point - from).dot(side) / side.dot(side)).clamp(0.0, 1.0)
    nearest = min(nearest, (point - from - side * along).length())

    // A ray from inside a shape crosses its edge an odd number of times.
    spans_ray = (from.y > point.y) != (to.y > point.y)
    if spans_ray and point.x < from.x + side.x * (point.y - from.y) / side.y {
      is_inside = not is_inside
    }
  }

  if is_inside { nearest } else { -nearest }
}
