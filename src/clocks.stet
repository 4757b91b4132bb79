// When the car drives a tick, and when a replay shows its next frame. Each timer is dropped in a
// pass of the view that doesn't ask for it, so time that's spent on other screens doesn't count.
import extra/term_ui as ui
import ./app { App }
import ./road { ticks_per_second }

pub const tick_time = 1s / ticks_per_second

// A gap this long between ticks pauses the trip. It has to be under the half second for which
// term_ui waits on a stalled terminal, since after that its timers run on as usual.
const held_up_time = 400ms

// Nobody can play what they can't see, so a hold-up or a small terminal pauses the trip.
pub fn run_road(edit app: App, fits_terminal: Bool) {
  if app.phase() is not :driving { return }
  tick = app.game?.trip.leg.tick else panic("only a game is driven")

  // Each tick gives this timer a new name, which starts it again.
  is_held_up = ui.after("held up at {tick}", held_up_time)
  is_tick_due = ui.every("tick", tick_time)
  if is_held_up or (is_tick_due and not fits_terminal) {
    app.pause()
  } else if is_tick_due {
    app.advance()
  }
}

pub fn run_replay(edit app: App, fits_terminal: Bool) {
  replay = app.game?.review?.replay else return
  if replay.is_held { return }

  // Holding a replay again changes nothing, so that needn't wait for a handler.
  if not fits_terminal {
    app.hold_replay()
  } else if ui.every("frame", tick_time * replay.slowdown) {
    app.advance_replay()
  }
}
