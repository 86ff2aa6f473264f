import icons { Icon }
import ../house

pub view PauseButton(is_playing: Bool, ...button) {
  <button ... on.click={house.play_or_pause()}>
    if is_playing { <Icon name={icons.pause}/>"Pause" } else { <Icon name={icons.play}/>"Play" }
  </button>
}
