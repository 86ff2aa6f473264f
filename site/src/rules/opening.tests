import ../paint/rays { obstacles_of, share_of_light }
import ./animal { Animal }
import ./lamps { Lamps }
import ./optics { Projection, is_near_screen }

test "each head has light all round it when everyone has just come on" {
  animal = each(Animal.all)
  others = Animal.all
    .filter(other => other != animal)
    .flat_map(other => { obstacles_of(other, entrance(other)) })

  // A figure's second piece is its head.
  head = obstacles_of(animal, entrance(animal))[1]
  flames = [Lamps {}.brass.flame, Lamps {}.silver.flame]
  for flame in flames {
    projection = Projection { flame, depth: entrance(animal).depth }
    edge = head.cutout.edge.corners.map(corner => projection.cast(corner))
    expect edge.all(spot => is_near_screen(spot, 0.0))
    lit = edge.count(spot => flames.any(lamp => share_of_light(lamp, others, spot, 5) > 0.5))
    expect lit * 100 >= edge.size * 95
  }
}
