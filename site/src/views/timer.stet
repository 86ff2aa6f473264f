// The count-in, and the clock of a take or of the loop. They lie over the screen, where a performer
// is looking.
import ../recorder
import ../rules/recording { format_ticks, max_ticks, ticks_per_second }
import ../stage

pub view Timer() {
  live tick = stage.theater.troupe.tick
  live is_recording = recorder.performer is not none
  live length = if @is_recording { max_ticks } else { stage.theater.troupe.length() }

  if recorder.is_counting_in {
    <div class="count-in" role="timer">"{(-@tick).ceil_div(ticks_per_second)}"</div>
  } else if @length > 0 {
    <div class="clock" class.recording={@is_recording} role="timer">
      "{format_ticks((@tick + 1).clamp(0, @length))} of {format_ticks(@length)} s"
    </div>
  }
}
