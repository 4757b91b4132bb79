import ./screen { Screen, down, left }

test "the first bend is announced, and painted on the road, before the car reaches it" {
  var screen = Screen()
  screen.wait(30)
  expect screen.text().contains("now   straight")
  expect screen.text().contains("in 1.5s  sharp left ▶ ▶")
  expect screen.text().lines()[1..12].any(line => line.contains("▶ ▶"))
  screen.wait(30)
  expect screen.text().contains("now   sharp left ▶ ▶")
}

test "a tick takes a twentieth of a second, and keys don't hurry it" {
  var screen = Screen()
  screen.session.advance(49ms)
  screen.press("dsjk")
  expect screen.trip().leg.tick == 0
  screen.session.advance(1ms)
  screen.press("dsjk")
  expect screen.trip().leg.tick == 1
}

test "the cushion shows who holds each strip" {
  var screen = Screen()
  screen.press("d{left}")
  screen.wait(15)
  screen.press(down)
  screen.wait(15)
  expect screen.text().contains(" A  A{"  ·".repeat(13)}  B")
}

test "the mirror warns, then watches, and the parent names the child who shoved" {
  var screen = Screen()
  expect screen.text().contains("eyes on the road")
  while screen.trip().leg.gaze() is :road { screen.wait(1) }
  expect screen.text().contains("hmm...?")
  while screen.trip().leg.gaze() is not :mirror or screen.trip().leg.ahead(0) is not :straight {
    screen.wait(1)
  }

  screen.press("d")
  screen.wait(10)
  expect screen.text().contains("WATCHING")
  expect screen.text().contains("Ada, I saw that.")
}

test "the opponent doesn't change a seed's trip" {
  expect Screen(each("1", "2", "3")).trip().leg == Screen("4").trip().leg
}

test "the last stop names the winner, and offers a rematch on new roads" {
  var screen = Screen("2")
  first_road = screen.trip().leg.road
  screen.drive_through(:pass)
  expect screen.text().contains("Ben rules the back seat!")
  screen.press("\r")
  expect screen.text().contains("the sly computer") and screen.trip().treats.right == 0
  expect screen.trip().leg.route is :orchard and screen.trip().leg.road != first_road
}

test "the opponent stays the same through a trip and its rematch" {
  var screen = Screen(each("1", "2", "3", "4"))
  level = screen.app.game?.rival?.level
  for _ in 0..3 {
    screen.drive_to_stop()
    screen.press("\r")
    expect screen.app.phase() is :driving and screen.app.game?.rival?.level == level
  }
}

test "a terminal that's too small pauses the trip until the player is ready" {
  var screen = Screen()
  screen.wait(3)
  screen.resize(each((79, 24), (80, 23)))
  screen.wait(10)
  expect screen.text().contains("needs 80 by 24") and screen.trip().leg.tick == 3
  screen.resize((80, 24))
  expect screen.text().contains("PAUSED")
}

test "a game that's held up pauses, but not for time spent in a pause or at a stop" {
  var screen = Screen(seed: 21)
  screen.wait(30)
  screen.hold_up(3s)
  expect screen.text().contains("PAUSED") and screen.trip().leg.tick == 30

  screen.hold_up(5s)
  screen.press("\r")
  screen.wait(791)
  expect screen.picture().words(4) == "territory 192 territory 383"

  screen.hold_up(5s)
  screen.press("\r")
  screen.wait(10)
  expect screen.text().contains("2/3 River Gorge") and screen.trip().leg.tick == 10
}

// Something that comes between two ticks, and how many milliseconds it takes.
type Delay = hold_up | hold_up_with_a_key | pause | question
type Milliseconds = Int where 50 <= it <= 800

// Gives the time that was spent on the road.
fn Screen.go_through(edit self, delay: Delay, time: Duration) -> Duration {
  if delay is :pause | :question {
    @press(if delay is :pause { "p" } else { "qq" })
    @hold_up(time)
    @press("n\r")
    @hold_up(50ms)
    return 50ms
  }

  if delay is :hold_up_with_a_key { @session.send_keys("w") }
  @hold_up(time)
  time
}

test "no tick is driven late, and no pause changes the leg" (delays: [(Delay, Milliseconds)]) {
  var screen = Screen("3", seed: 21), undisturbed = Screen("3", seed: 21)
  for (delay, milliseconds) in delays.first_items(12) {
    if screen.go_through(delay, milliseconds * 1ms) < 400ms {
      undisturbed.wait(1)
    } else {
      expect screen.text().contains("PAUSED")
      screen.press("\r")
    }

    expect screen.trip().leg == undisturbed.trip().leg
    expect screen.picture() == undisturbed.picture()
  }
}

test "0.4 s is the least that pauses, from the last tick or from when the car set off" {
  (time, is_paused) = each((200ms, false), (399ms, false), (400ms, true))
  var screen = Screen.at_first_stop([])
  screen.press("r\r")
  screen.hold_up(5s)
  screen.press("qq\r")
  screen.wait(each(0, 1, 30))
  screen.press(each("", "pp", "d"))
  tick = screen.trip().leg.tick
  screen.hold_up(time)
  expect screen.text().contains("PAUSED") == is_paused
  expect screen.trip().leg.tick == if is_paused { tick } else { tick + 1 }
}

test "a large terminal has the game in its middle" {
  var screen = Screen(size: (100, 30))
  expect screen.text().lines()[3].starts_with(" ".repeat(12) + "1/3 Orchard Lane")
}

type Step = press(key: u8) | wait | skip(ticks: u8) | drive_to_stop | resize(columns: u8, rows: u8)

test "any keys, at any time and size, leave a screen that can be drawn" (steps: [Step]) {
  keys = "wasdijkl1234pmqn\r\r\r"
  var screen = Screen()
  for step in steps.first_items(12) {
    match step {
      :press(key) => screen.session.send_keys("{Char(keys[key % keys.size])}")
      :wait => screen.session.advance(tick_time)
      :skip(ticks) => for _ in 0..ticks { screen.app.advance() }
      :drive_to_stop => screen.drive_to_stop()
      :resize(columns, rows) => screen.resize((Int(columns), Int(rows) / 4))
    }

    _ = screen.text()
  }

  screen.resize((80, 24))
  expect screen.text().contains("D lean")
}

fn due_progress(filled: Size) -> Text { "■".repeat(filled) + "─".repeat(36 - filled) }

test "the header's bar is empty only at the start, and full only at the stop" {
  var screen = Screen.at_first_stop([])
  expect screen.picture().words(0, 21, 59) == due_progress(36)
  for (frame, filled) in [(0, 0), (1, 1), (410, 18), (411, 19), (820, 35)] {
    var replaying = Screen.at_replay_frame(:orchard, frame, :ansi256)
    expect replaying.picture().words(0, 21, 59) == due_progress(filled)
  }
}

test "a trip that's started in a small terminal is paused before its first tick" {
  var screen = Screen("", size: (60, 20), seed: 21)
  expect screen.text().words().list().join(" ")
    == "The back seat needs 80 by 24 cells, and this terminal has 60 by 20. Enlarge it, or press Ctrl-C to quit."
  screen.press("4")
  screen.wait(20)
  screen.resize((80, 24))
  expect screen.picture().words(1) == "PAUSED" and screen.trip().leg.tick == 0
}
