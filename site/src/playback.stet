// Where the day's clock stands, and whether it's running.
import ./rules/floor { Square }
import ./day/errands { day_length }
import ./game
import ./scene/replay

// It's none while the player is arranging the furniture.
pub var time: F64? = none
pub var is_running = false
pub var is_fast = false

// A day only gets a verdict if it runs to its end, and not if it's wound there by hand.
pub var has_verdict = false

// The square that the player has asked to follow through the day.
pub var inspected: Square? = none

pub live minute = @time.map(it => replay.whole_minute(it))
pub live is_watching = @time is not none
pub live is_over = @minute == day_length

const fast_pace = 3.0

task tick {
  run while @is_running

  var last_frame = await Window.next_frame()
  while not @is_over {
    now = await Window.next_frame()

    // A hidden tab gets no frames, so a long gap counts as a short one.
    seconds = min(now - last_frame, 100.0) / 1000.0 * if @is_fast { fast_pace } else { 1.0 }
    last_frame = now
    @time = replay.advance(game.day, @time else return, seconds)
  }

  @has_verdict = true
  @is_running = false
}

pub fn run_or_pause() {
  if @time is none or @is_over { @time = 0.0 }
  @has_verdict = false
  @is_running = not @is_running
}

// It stops at the end of the minute, when everyone has finished their step.
pub fn go_to(wanted: Int) {
  @is_running = false
  @time = min(F64(wanted) + 0.999, F64(day_length))
}

pub fn put_away() {
  @is_running = false
  @has_verdict = false
  @time = none
}

pub fn dismiss_verdict() { @has_verdict = false }

pub fn change_pace() { @is_fast = not @is_fast }

pub fn inspect(square: Square) { @inspected = square }
