// These tests open the list with a player's keys, and read it off the screen.
import ./screen { Screen, ada_topples, ben_topples, down, escape, lean_in_a_look, three_leans, up }
import ./past
import ./child
import ./sides

// The list's lines. The chosen one begins with ">".
fn Screen.rows(edit self) -> List<Text> {
  picture = @picture()
  expect picture.words(1) == "What the parent saw"
  List.filled_by(10, line => picture.words(2 + line)).filter(line => line != "")
}

fn Screen.chosen(edit self) -> Text {
  [row] = @rows().filter(line => line.starts_with(">")) else panic("one row should be chosen")
  row
}

fn rows_after(script: [(Size, Str)]) -> List<Text> {
  var screen = Screen.at_first_stop(script)
  screen.press("r")
  screen.rows()
}

test "a leg with no blame has only its own row" {
  var screen = Screen.at_first_stop([])
  expect screen.picture().words(12).contains("R for what the parent saw")
  stop = screen.picture()
  screen.press(each("r", "R", "r{down}", "r{up}"))
  expect screen.rows() == ["> Whole leg", "The parent saw nothing."]
  screen.press(each(escape, "q"))
  expect screen.picture() == stop
}

test "a row says when, where and who, and what the car didn't explain" {
  expect rows_after(lean_in_a_look)
    == ["> Whole leg", "2.5 s straight Ada leaned moved 130 car 30 blame 100 1 scolding"]
  expect rows_after(three_leans) == [
    "> Whole leg",
    "10.0 s straight Ada leaned moved 60 car 0 blame 60 no scolding",
    "10.0 s straight Ben leaned moved 30 car 0 blame 30 no scolding",
    "22.7 s straight Ada leaned moved 40 car 0 blame 40 1 scolding",
  ]
  expect rows_after(ben_topples)
    == ["> Whole leg", "25.0 s sharp right Ben toppled moved 130 car 60 blame 70 no scolding"]
  expect rows_after(ada_topples)
    == ["> Whole leg", "16.3 s gentle right Ada toppled moved 70 car -30 blame 100 1 scolding"]
}

test "the widest row fits the screen" {
  figures = past.Figures { moved: 1000, car: -336, blame: 200, scoldings: 2 }
  stretch = road.Stretch.bend(:right, :hairpin)
  widest = Incident {
    side: :left,
    first_tick: 1400,
    last_tick: 1449,
    stretch,
    has_toppled: true,
    figures,
  }

  expect 3 + describe(widest).char_count() <= 80
}

test "the choice starts at the top, and stops at either end" {
  (earlier, later) = each((up, down), ("w", "s"), ("W", "S"))
  var screen = Screen.at_first_stop(three_leans)
  screen.press("r{earlier}{later}")
  expect screen.chosen().starts_with("> 10.0 s straight Ada")
  screen.press(later.repeat(4))
  expect screen.chosen().starts_with("> 22.7 s")
  screen.press(earlier)
  expect screen.chosen().starts_with("> 10.0 s straight Ben")
  screen.press("qr")
  expect screen.chosen() == "> Whole leg"
}

test "a long list scrolls, and says how many rows are out of sight" {
  var screen = Screen(seed: 21)
  while screen.app.phase() is :driving {
    move: child.Move = if screen.trip().leg.gaze() is :mirror { :lean } else { :retreat }
    for side in sides.Side.all { screen.app.choose(side, move) }
    screen.app.advance()
  }

  incidents = incident.incidents_in(screen.trip().leg.past)
  expect incidents.size == 10
  screen.press("r")
  expect screen.rows().last() == "↓ 3 more"
  for due in incidents {
    screen.press(down)
    expect screen.chosen() == "> {describe(due).words().list().join(" ")}"
    expect screen.rows().count(line => not line.ends_with("more")) == 8
  }

  expect screen.rows().first() == "↑ 3 more"
  expect screen.rows().last() == screen.chosen()
}

test "R does nothing on the title, on the road or in a pause, even at a stop" {
  var screens = [Screen.at_first_stop([]), Screen(""), Screen("4"), Screen("4p")]
  screens[0].press("p")
  for edit screen in screens {
    (phase, before) = (screen.app.phase(), screen.picture())
    screen.press("r")
    expect screen.app.phase() == phase and screen.picture() == before
    expect screen.app.game?.review is none
  }
}
