// Which Undo has to wait for which.
import ./animal { Animal }

// What a change can be made to. A scene goes by its id.
pub type Thing = recording(Animal) | scene(Text) | stage

// A change whose Undo is on offer. Later ones have higher numbers, and `deed` is what another
// notice calls it.
pub data Offer { number: Int, things: List<Thing>, deed: Text }

// The last of the offers that have to be undone before this one can be.
pub fn Offer.waits_for(self, offers: [Offer]) -> Offer? {
  // It never goes ahead of a later change to one of its things.
  claim every other in offers {
    every thing in @things {
      if result is none and other.number > @number { not other.things.has(thing) }
    }
  }

  // Nothing else holds it up, so no two can wait for each other.
  claim if result is some(first) {
    offers.has(first)
      and first.number > @number
      and any thing in @things { first.things.has(thing) }
  }

  offers.last_where(other => {
    other.number > @number and other.things.any(thing => @things.has(thing))
  })
}
