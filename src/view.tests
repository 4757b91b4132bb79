// A Session runs the view with no terminal.

// The game on a terminal of its own.
type Screen { app: App, session: ui.Session }

fn Screen.new(size: (Int, Int) = (80, 24)) -> Screen {
  var screen = Screen { app: App(1), session: ui.Session.new(size) }
  _ = screen.text()
  screen
}

fn Screen.text(edit self) -> Text {
  edit app = @app
  @session.render((edit provider) => with ui.View = edit provider { show(edit app) }).text()
}

fn Screen.wait(edit self, ticks: Size) {
  for _ in 0..ticks {
    @session.advance(tick_time)
    _ = @text()
  }
}

test "the car reaches its first bend after three seconds" {
  var screen = Screen()
  screen.wait(59)
  expect screen.text().contains("straight")
  screen.wait(1)
  expect screen.text().contains("left") or screen.text().contains("right")
}
