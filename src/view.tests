// A Session runs the view with no terminal.

const up = "\x1b[A"
const down = "\x1b[B"
const right = "\x1b[C"
const left = "\x1b[D"

// The game on a terminal of its own.
type Screen { app: App, session: ui.Session }

fn Screen.new(size: (Int, Int) = (80, 24)) -> Screen {
  var screen = Screen { app: App(1), session: ui.Session.new(size) }
  _ = screen.text()
  screen
}

fn Screen.text(edit self) -> Text {
  edit app = @app
  @session.render((edit provider) => with ui.View = edit provider { show(edit app) }).text()
}

fn Screen.press(edit self, keys: Str) {
  @session.send_keys(keys)
  _ = @text()
}

fn Screen.wait(edit self, ticks: Size) {
  for _ in 0..ticks {
    @session.advance(tick_time)
    _ = @text()
  }
}

test "the first bend is announced, and painted on the road, before the car reaches it" {
  var screen = Screen()
  screen.wait(30)
  expect screen.text().contains("now   straight")
  expect screen.text().contains("in 1.5s  gentle right ◀")
  expect screen.text().lines()[1..12].any(line => line.contains("◀"))
  screen.wait(30)
  expect screen.text().contains("now   gentle right ◀")
}

fn stances_after(keys: Str) -> Text {
  var screen = Screen()
  screen.press(keys)
  children = screen.app.leg.cabin.children
  "{children.left.stance.name} {children.right.stance.name}"
}

test "each child has keys of their own" {
  expect stances_after(each("d{down}", "dk", "DK")) == "leaning bracing"
  expect stances_after(each("s{right}", "sl")) == "bracing retreating"
  expect stances_after(each("a{left}", "aj")) == "retreating leaning"
  expect stances_after(each("d{left}w{up}", "djwi")) == "sitting sitting"
}

test "the cushion shows who holds each strip" {
  var screen = Screen()
  screen.press("d{left}")
  screen.wait(15)
  screen.press(down)
  screen.wait(15)
  expect screen.text().contains(" A  A{"  ·".repeat(13)}  B")
}

test "the mirror warns, then watches, and the parent names the child who shoved" {
  var screen = Screen()
  expect screen.text().contains("eyes on the road")
  while screen.app.leg.gaze() is :road { screen.wait(1) }
  expect screen.text().contains("hmm...?")
  while screen.app.leg.gaze() is not :mirror or screen.app.leg.ahead(0) is not :straight {
    screen.wait(1)
  }

  screen.press("d")
  screen.wait(10)
  expect screen.text().contains("WATCHING")
  expect screen.text().contains("Ada, I saw that.")
}
