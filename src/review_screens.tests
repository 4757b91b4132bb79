// These tests open the list and its replays with a player's keys, and read them off the screen.
import ./screen {
  Screen, ada_topples, ben_topples, down, escape, lean_in_a_look, left, right, three_leans, up,
}
import ./past
import ./child
import ./sides

// The list's lines. The chosen one begins with ">".
fn Screen.rows(edit self) -> List<Text> {
  picture = @picture()
  expect picture.words(1) == "What the parent saw"
  List.filled_by(10, line => picture.words(2 + line)).filter(line => line != "")
}

fn Screen.chosen(edit self) -> Text {
  [row] = @rows().filter(line => line.starts_with(">")) else panic("one row should be chosen")
  row
}

fn rows_after(script: [(Size, Str)]) -> List<Text> {
  var screen = Screen.at_first_stop(script)
  screen.press("r")
  screen.rows()
}

test "a leg with no blame has only its own row" {
  var screen = Screen.at_first_stop([])
  expect screen.picture().words(12).contains("R for what the parent saw")
  stop = screen.picture()
  screen.press(each("r", "R", "r{down}", "r{up}"))
  expect screen.rows() == ["> Whole leg", "The parent saw nothing."]
  screen.press(each(escape, "q"))
  expect screen.picture() == stop
}

test "a row says when, where and who, and what the car didn't explain" {
  expect rows_after(lean_in_a_look)
    == ["> Whole leg", "2.5 s straight Ada leaned moved 130 car 30 blame 100 1 scolding"]
  expect rows_after(three_leans) == [
    "> Whole leg",
    "10.0 s straight Ada leaned moved 60 car 0 blame 60 no scolding",
    "10.0 s straight Ben leaned moved 30 car 0 blame 30 no scolding",
    "22.7 s straight Ada leaned moved 40 car 0 blame 40 1 scolding",
  ]
  expect rows_after(ben_topples)
    == ["> Whole leg", "25.0 s sharp right Ben toppled moved 130 car 60 blame 70 no scolding"]
  expect rows_after(ada_topples)
    == ["> Whole leg", "16.3 s gentle right Ada toppled moved 70 car -30 blame 100 1 scolding"]
}

test "the widest row fits the screen" {
  figures = past.Figures { moved: 1000, car: -336, blame: 200, scoldings: 2 }
  stretch = road.Stretch.bend(:right, :hairpin)
  widest = Incident {
    side: :left,
    first_tick: 1400,
    last_tick: 1449,
    stretch,
    has_toppled: true,
    figures,
  }

  expect 3 + describe(widest).char_count() <= 80
}

test "the choice starts at the top, and stops at either end" {
  (earlier, later) = each((up, down), ("w", "s"), ("W", "S"))
  var screen = Screen.at_first_stop(three_leans)
  screen.press("r{earlier}{later}")
  expect screen.chosen().starts_with("> 10.0 s straight Ada")
  screen.press(later.repeat(4))
  expect screen.chosen().starts_with("> 22.7 s")
  screen.press(earlier)
  expect screen.chosen().starts_with("> 10.0 s straight Ben")
  screen.press("qr")
  expect screen.chosen() == "> Whole leg"
}

test "a long list scrolls, and says how many rows are out of sight" {
  var screen = Screen(seed: 21)
  while screen.app.phase() is :driving {
    move: child.Move = if screen.trip().leg.gaze() is :mirror { :lean } else { :retreat }
    for side in sides.Side.all { screen.app.choose(side, move) }
    screen.app.advance()
  }

  incidents = incident.incidents_in(screen.trip().leg.past)
  expect incidents.size == 10
  screen.press("r")
  expect screen.rows().last() == "↓ 3 more"
  for due in incidents {
    screen.press(down)
    expect screen.chosen() == "> {describe(due).words().list().join(" ")}"
    expect screen.rows().count(line => not line.ends_with("more")) == 8
  }

  expect screen.rows().first() == "↑ 3 more"
  expect screen.rows().last() == screen.chosen()
}

test "R does nothing on the title, on the road or in a pause, even at a stop" {
  var screens = [Screen.at_first_stop([]), Screen(""), Screen("4"), Screen("4p")]
  screens[0].press("p")
  for edit screen in screens {
    (phase, before) = (screen.app.phase(), screen.picture())
    screen.press("r")
    expect screen.app.phase() == phase and screen.picture() == before
    expect screen.app.game?.review is none
  }
}

// A replay's time, frame and pace.
fn Screen.status(edit self) -> Text {
  picture = @picture()
  expect picture.words(1, 0, 22) == "REPLAY"
  "{picture.words(2, 0, 22)}, {picture.words(3, 0, 22)}"
}

fn Screen.figures(edit self) -> (Text, Text) {
  picture = @picture()
  (picture.half(:left, 23), picture.half(:right, 23))
}

// Starts the replay of a script's first incident.
fn replaying(script: [(Size, Str)]) -> Screen {
  var screen = Screen.at_first_stop(script)
  screen.press("r{down}\r")
  screen
}

test "the whole leg plays at 20 frames a second, holds at its end, and leaves the stop as it was" {
  var screen = Screen.at_first_stop([])
  stop = screen.picture()
  screen.press("r\r")
  expect screen.status() == "0.0 s, frame 0, full speed"
  screen.wait(819)
  expect screen.status() == "40.9 s, frame 819, full speed"
  screen.wait(10)
  expect screen.status() == "41.0 s, frame 820, held"
  screen.press(escape)
  screen.press(escape)
  expect screen.picture() == stop
}

test "an incident plays at 5 frames a second, and Space holds, resumes and restarts it" {
  var screen = replaying(lean_in_a_look)
  screen.wait(3)
  expect screen.status() == "1.5 s, frame 31, 1/4 speed"
  screen.wait(17)
  screen.press(" ")
  screen.wait(20)
  expect screen.status() == "1.8 s, frame 36, held"
  expect screen.picture().words(1, 58) == "Space resume"
  screen.press(" ")
  screen.wait(179)
  expect screen.status() == "4.0 s, frame 80, 1/4 speed"
  screen.wait(20)
  expect screen.status() == "4.0 s, frame 81, held"
  screen.press(" ")
  screen.wait(4)
  expect screen.status() == "1.6 s, frame 32, 1/4 speed"
  expect [1, 2, 3].map(row => screen.picture().words(row, 58))
    == ["Space hold", "←→, A D step", "Esc, Q back"]
}

test "a step holds the replay, and stops at its ends" {
  (back, on) = each((left, right), ("a", "d"), ("A", "D"))
  var screen = replaying(three_leans)
  screen.press(back)
  screen.wait(8)
  expect screen.status() == "9.0 s, frame 181, held"
  screen.press(" {on}")
  expect screen.status() == "9.1 s, frame 182, held"
  screen.press(on.repeat(60))
  expect screen.status() == "11.6 s, frame 232, held"
  screen.press(back)
  expect screen.status() == "11.5 s, frame 231, held"
}

test "a frame shows the tick as it began, and what it did" {
  var screen = replaying(lean_in_a_look)
  screen.press("d".repeat(20))
  picture = screen.picture()
  expect screen.status() == "2.5 s, frame 51, held" and picture.words(3, 28, 52) == "WATCHING"
  expect picture.half(:left, 20) == "Ada leaning treats 0"
  expect picture.half(:left, 22) == "blame ────────── scoldings 0"
  expect screen.figures().0 == "moved 10, car 0, blame 10"

  screen.press("d".repeat(9))
  expect screen.picture().half(:left, 12) == "now gentle left ▶"
  expect screen.figures() == ("moved 20, car 15, blame 5", "moved 0, car 0, blame 0")

  screen.press("dd")
  expect screen.picture().half(:left, 20) == "Ada scolded treats 0"
  expect screen.figures().0 == "moved -12, car 15, blame 0"
}

test "a frame's figures are there after the look is over, but with no blame" {
  var screen = replaying(ben_topples)
  screen.press("d".repeat(21))
  expect screen.status() == "25.1 s, frame 502, held"
  expect screen.figures().1 == "moved 65, car 30, blame 35"
  screen.press("d")
  expect screen.picture().words(3, 28, 52) == "eyes on the road"
  expect screen.figures().1 == "moved 65, car 30, blame 0"
}

test "a replay that's held up plays on" {
  var screen = replaying(lean_in_a_look)
  screen.hold_up(3s)
  expect screen.status() == "1.6 s, frame 32, 1/4 speed"
}

test "a terminal that's too small holds the replay until Space, however briefly it shrank" {
  var screen = replaying(lean_in_a_look)
  screen.wait(36)
  screen.resize((70, 20))
  screen.wait(each(0, 200))
  screen.press(each("", " "))
  screen.resize((80, 24))
  screen.wait(20)
  expect screen.status() == "2.0 s, frame 40, held"
  screen.press(" ")
  screen.wait(4)
  expect screen.status() == "2.0 s, frame 41, 1/4 speed"
  screen.press("q")
  expect screen.chosen().starts_with("> 2.5 s")
  screen.press("q")
  expect screen.text().contains("THE FARM STAND")
}
