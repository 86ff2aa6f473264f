import json { Json }

pub table Animal | title: Str {
  fox            | "Fox"
  hare           | "Hare"
  rooster        | "Rooster"
  monkey         | "Monkey"
  elephant       | "Elephant"
  dragon         | "Dragon"
}

pub Animal is Json

pub const animal_count = Animal.all.size
