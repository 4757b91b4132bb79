// What the screen shows, and what each key does.
import extra/term_ui as ui
import extra/tui { Frame, Key }
import ./app { App }
import ./back_seat
import ./child { Move }
import ./mirror
import ./paint { color_of, ink, screen_columns, screen_rows }
import ./road { ticks_per_second }
import ./sides { Side }
import ./windshield

const tick_time = 1s / ticks_per_second

// Each child leans with the key that points at their sibling. A terminal doesn't report a key's
// release, and repeats only one held key, so a move lasts until the next one.
table move_for(key: Key) -> (Side, Move)? {
  :char('d')           => (:left, :lean)
  :char('s')           => (:left, :brace)
  :char('a')           => (:left, :retreat)
  :char('w')           => (:left, :sit)
  :left or :char('j')  => (:right, :lean)
  :down or :char('k')  => (:right, :brace)
  :right or :char('l') => (:right, :retreat)
  :up or :char('i')    => (:right, :sit)
  else                 => none
}

// This runs again after every key or timer, so the state changes only inside a handler.
pub fn show(edit app: App) {
  ui.intercept_keys(event => {
    :key(key, :plain) = event else return false
    press(edit app, without_caps_lock(key))
    true
  })

  if ui.every("tick", tick_time) { app.advance() }
  ui.canvas((edit frame) => frame.put_frame(0, 0, picture(app)))
}

fn without_caps_lock(key: Key) -> Key {
  if key is :char(char) { :char(char.lower_ascii()) } else { key }
}

fn press(edit app: App, key: Key) {
  if key is :char('q') { ui.quit() }
  if move_for(key) is some((side, move)) { app.choose(side, move) }
}

fn picture(app: App) -> Frame {
  var frame = Frame.new((screen_columns, screen_rows))
  paint.fill_rows(edit frame, 0, screen_rows, paint.black)
  windshield.draw(edit frame, app.leg)
  back_seat.draw(edit frame, app.leg.cabin)
  mirror.draw(edit frame, app.leg.gaze(), app.leg.cabin)
  frame.put(2, screen_rows - 1, "D lean  S brace  A retreat  W sit", ink(color_of(:left)))
  frame.put(44, screen_rows - 1, "← lean  ↓ brace  → retreat  ↑ sit", ink(color_of(:right)))
  frame
}
