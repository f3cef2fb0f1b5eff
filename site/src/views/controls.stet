// The buttons that run the day.
import icons { Icon }
import ../day/errands
import ../hand
import ../playback

pub view Controls() {
  live label = if playback.is_running {
    "Pause"
  } else if playback.is_watching and not playback.is_over {
    "Carry on"
  } else {
    "Run the day"
  }

  <div class="controls">
    if playback.is_watching {
      <button
        aria-label="Fast"
        data-tip="Three times as fast"
        class="icon"
        aria-pressed={playback.is_fast}
        on.click={playback.change_pace()}
      >
        <Icon name={icons.fast_forward}/>
      </button>
    }
    <button class="primary" data-tip-keys="P" on.click={hand.run_or_pause()}>
      if playback.is_running { <Icon name={icons.pause}/> } else { <Icon name={icons.play}/> }
      {@label}
    </button>
  </div>
}

pub view Clock(minute: Int) {
  <p class="time" role="timer" aria-label="Time">{errands.clock_text(minute)}</p>
}
