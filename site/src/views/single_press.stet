// A button that a double click or a held Enter presses just once.
pub view SinglePress(children: view(), on.press, ...button) {
  <button
    ...
    on.click={if event.click_count <= 1 { on.press() }}
    on.keydown.enter={if event.repeat { event.prevent_default() }}
  >
    children()
  </button>
}
