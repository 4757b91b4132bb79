// What the screen shows, and what each key does.
import extra/term_ui as ui
import ./app { App }
import ./road { Stretch, ticks_per_second }

const tick_time = 1s / ticks_per_second

// This runs again after every key or timer, so the state changes only inside a handler.
pub fn show(edit app: App) {
  if ui.every("tick", tick_time) { app.advance() }
  if ui.is_pressed(:char('q')) { ui.quit() }
  ui.label(describe(app.road.at(app.tick)))
}

fn describe(stretch: Stretch) -> Text {
  match stretch {
    :straight => "straight"
    :bend(turn, sharpness) => "{sharpness.name} {turn.name}"
    :braking => "braking"
  }
}
