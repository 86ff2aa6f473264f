import json { Json }
import ./optics { Flame, max_across, max_lamp_depth, min_lamp_depth }

// The lamps go by their metals, since either can be carried past the other.
pub table LampName | title: Str {
  brass            | "Brass lamp"
  silver           | "Silver lamp"
}

// The color of a lamp's glass, and the red, green and blue light that it lets through.
pub table Glass | red: Int | green: Int | blue: Int {
  amber         | 232      | 150        | 50
  rose          | 196      | 58         | 72
  leaf          | 52       | 138        | 70
  moon          | 24       | 68         | 104
}

pub Glass is Json

pub data Lamp is Json { flame: Flame, glass: Glass, is_lit: Bool = true }

pub data Lamps is Json {
  brass: Lamp = Lamp { flame: Flame { x: -140, depth: 1050 }, glass: :amber },
  silver: Lamp = Lamp { flame: Flame { x: 140, depth: 1200 }, glass: :moon },
}

pub fn Lamps.named(self, name: LampName) -> edit Lamp {
  match name {
    :brass => @brass
    :silver => @silver
  }
}

pub fn Lamps.put_out(self) -> Lamps {
  Lamps { brass: Lamp { ..@brass, is_lit: false }, silver: Lamp { ..@silver, is_lit: false } }
}

// A lamp goes as near to this place as its shelf allows.
pub fn Lamp.moved_to(self, x: Int, depth: Int) -> Lamp {
  flame = Flame {
    x: x.clamp(-max_across, max_across),
    depth: depth.clamp(min_lamp_depth, max_lamp_depth),
  }

  Lamp { ..self, flame }
}
