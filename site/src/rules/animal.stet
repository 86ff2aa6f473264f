pub table Animal | title: Str {
  fox            | "Fox"
  hare           | "Hare"
  rooster        | "Rooster"
  monkey         | "Monkey"
  elephant       | "Elephant"
  dragon         | "Dragon"
}

pub const animal_count = Animal.all.size
