// Who gets a key: the control that has the focus, or the puppets. What it then does to the puppets
// is in commands.stet, whose listener leaves a text field its typing.
import browser

// Whether Tab has been pressed since a list was last clicked or touched.
var is_tabbing = false

// A list that knows how it got the focus.
pub view KeySharingList(children: view(), ...select) {
  <select ... on.pointerdown={@is_tabbing = false}>children()</select>
}

// The key as the puppets should hear it. It's none if the control keeps it.
pub fn key_for_puppets(event: KeyEvent) -> KeyEvent? {
  if event.key == "Tab" { @is_tabbing = true }
  if is_arrow(event) and keeps_arrows() { return none }
  if has_focus("select") { taken_from_list(event) } else { event }
}

// A slider keeps its arrow keys, and so does a list that was reached by Tab.
fn keeps_arrows() -> Bool {
  has_focus("[type=range]") or (has_focus("select") and @is_tabbing)
}

// It's a closed list, since the page hears no keys from an open one.
fn taken_from_list(event: KeyEvent) -> KeyEvent {
  // A list would pick an option by any letter, even one that's no command. Space opens it.
  is_letter = event.key.char_count() == 1 and event.key != " "
  if (is_letter or is_arrow(event)) and not (event.ctrl or event.alt or event.meta) {
    event.prevent_default()
  }

  // A list counts as a text field, so the listener would take its letters and arrows for typing.
  KeyEvent { ..event, in_text_field: false }
}

fn is_arrow(event: KeyEvent) -> Bool { event.key.starts_with("Arrow") }
fn has_focus(selector: Str) -> Bool { document.query_selector("{selector}:focus") is not none }
