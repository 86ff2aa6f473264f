// Offering Undo. Each one takes back its change from just where that left things, so those of one
// thing have to go newest first.
import widgets/toasts
import ./rules/offers { Offer, Thing }

pub const undo_time = 10s

// Oldest first.
var on_offer = List<Offer>()
var offer_count = 0

// Offers to undo a change that has just been made to `things`. Returns true once Undo is pressed
// with no later change to them on offer, and false if the notice goes first.
pub fn asks_to_undo(
  notice: Str,
  deed: Str,
  things: List<Thing>,
  time: Duration = undo_time,
) -> Bool {
  @offer_count += 1
  offer = Offer { number: @offer_count, things, deed }
  @on_offer.push(copy offer)
  var is_pressed = await toasts.show_with_button(notice, "Undo", duration: time)
  while is_pressed {
    later = offer.waits_for(@on_offer) else break
    reminder = "{notice} First undo what came later: {later.deed}."
    is_pressed = await toasts.show_with_button(reminder, "Undo", duration: undo_time)
  }

  @on_offer.retain(other => other.number != offer.number)
  is_pressed
}
