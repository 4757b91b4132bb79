// What term_ui runs. It takes the keys, runs the clocks, and fits the game to the terminal.
import colors { ColorSupport }
import extra/term_ui as ui
import extra/tui { Frame }
import ./app { App }
import ./clocks
import ./keys
import ./layout { screen_columns, screen_rows }
import ./paint
import ./scene

// This runs again after every key or timer, so the state changes only inside a handler.
pub fn show(edit app: App, palette: ColorSupport) {
  keys.listen(edit app)
  ui.with_size((columns, rows) => {
    fits = columns >= screen_columns and rows >= screen_rows
    clocks.run_road(edit app, fits)
    clocks.run_replay(edit app, fits)

    if fits {
      ui.canvas((edit frame) => draw_centered(edit frame, scene.picture(app, palette)))
    } else {
      ui.text(
        "The back seat needs {screen_columns} by {screen_rows} cells, and this terminal has {columns} by {rows}. Enlarge it, or press Ctrl-C to quit."
      )
    }
  })
}

fn draw_centered(edit frame: Frame, inner: Frame) {
  paint.fill_rows(edit frame, 0, frame.rows, paint.black)
  frame.put_frame((frame.columns - inner.columns) / 2, (frame.rows - inner.rows) / 2, inner)
}
