import ../rules/vector { Vector }
import ./outline { Outline }
import ./punches { Punch }

// A pattern leaves at least this much leather around each of its holes.
const margin = 3.0

// A flat piece with holes in it.
pub data Cutout { edge: Outline, holes: List<Outline> }

pub fn Cutout.new(pattern: Str, punches: [Punch] = []) -> Cutout {
  Cutout { edge: Outline(pattern), holes: punches.flat_map(punch => punch.holes) }
}

pub fn Cutout.at(self, x: Int, y: Int) -> Cutout {
  offset = Vector(F64(x), F64(y))
  Cutout { edge: @edge.moved(offset), holes: @holes.map(hole => hole.moved(offset)) }
}

// Repeats a punch in staggered rows, wherever there's still room for it.
pub fn Cutout.patterned(self, punch: Punch, spacing: F64) -> Cutout {
  (low, high) = @edge.bounds()
  reach = ((high - low).length() / spacing).to_int_clamped(0, 100)
  var holes = copy @holes
  for row in -reach..=reach {
    for column in -reach..=reach {
      stagger = F64(row.floor_mod(2)) / 2.0
      spot = (low + high) / 2.0 + Vector(F64(column) + stagger, F64(row) * 0.87) * spacing
      if not (low.x < spot.x < high.x and low.y < spot.y < high.y) { continue }
      placed = punch.at(spot.x, spot.y)
      if placed.holes.all(hole => @has_room_for(hole)) { holes.extend(placed.holes) }
    }
  }

  Cutout { ..self, holes }
}

fn Cutout.has_room_for(self, hole: Outline) -> Bool {
  hole.corners.all(corner => {
    @edge.depth_of(corner) > margin and @holes.all(other => other.depth_of(corner) < -margin)
  })
}

// The piece as an SVG path. Holes run the other way round from the edge, so when several pieces are
// filled as one path, light gets through a hole only if no other piece covers it.
pub fn Cutout.path(self) -> Text {
  loop_path(@edge.corners) + @holes.map(hole => loop_path(hole.corners.reversed())).join("")
}

fn loop_path(corners: [Vector]) -> Text {
  points = corners.map(corner => "{corner.x.to_fixed(1)},{corner.y.to_fixed(1)}")
  "M{points.join(" ")}Z"
}
