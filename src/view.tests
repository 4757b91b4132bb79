import ./screen { Screen, down, left }

test "the first bend is announced, and painted on the road, before the car reaches it" {
  var screen = Screen()
  screen.wait(30)
  expect screen.text().contains("now   straight")
  expect screen.text().contains("in 1.5s  sharp left ▶ ▶")
  expect screen.text().lines()[1..12].any(line => line.contains("▶ ▶"))
  screen.wait(30)
  expect screen.text().contains("now   sharp left ▶ ▶")
}

test "the cushion shows who holds each strip" {
  var screen = Screen()
  screen.press("d{left}")
  screen.wait(15)
  screen.press(down)
  screen.wait(15)
  expect screen.text().contains(" A  A{"  ·".repeat(13)}  B")
}

test "the mirror warns, then watches, and the parent names the child who shoved" {
  var screen = Screen()
  expect screen.text().contains("eyes on the road")
  while screen.trip().leg.gaze() is :road { screen.wait(1) }
  expect screen.text().contains("hmm...?")
  while screen.trip().leg.gaze() is not :mirror or screen.trip().leg.ahead(0) is not :straight {
    screen.wait(1)
  }

  screen.press("d")
  screen.wait(10)
  expect screen.text().contains("WATCHING")
  expect screen.text().contains("Ada, I saw that.")
}

test "the opponent doesn't change a seed's trip" {
  expect Screen(each("1", "2", "3")).trip().leg == Screen("4").trip().leg
}

test "the last stop names the winner, and offers a rematch on new roads" {
  var screen = Screen("2")
  first_road = screen.trip().leg.road
  screen.drive_through(:pass)
  expect screen.text().contains("Ben rules the back seat!")
  screen.press("\r")
  expect screen.text().contains("the sly computer") and screen.trip().treats.right == 0
  expect screen.trip().leg.route is :orchard and screen.trip().leg.road != first_road
}

test "the opponent stays the same through a trip and its rematch" {
  var screen = Screen(each("1", "2", "3", "4"))
  level = screen.app.game?.rival?.level
  for _ in 0..3 {
    screen.drive_to_stop()
    screen.press("\r")
    expect screen.app.phase() is :driving and screen.app.game?.rival?.level == level
  }
}

test "a large terminal has the game in its middle" {
  var screen = Screen(size: (100, 30))
  expect screen.text().lines()[3].starts_with(" ".repeat(12) + "1/3 Orchard Lane")
}

type Step = press(key: u8) | wait | skip(ticks: u8) | drive_to_stop | resize(columns: u8, rows: u8)

test "any keys, at any time and size, leave a screen that can be drawn" (steps: [Step]) {
  typed = "wasdijkl1234pmqn\r\r\r"
  var screen = Screen()
  for step in steps.first_items(12) {
    match step {
      :press(key) => screen.session.send_keys("{Char(typed[key % typed.size])}")
      :wait => screen.session.advance(clocks.tick_time)
      :skip(ticks) => for _ in 0..ticks { screen.app.advance() }
      :drive_to_stop => screen.drive_to_stop()
      :resize(columns, rows) => screen.resize((Int(columns), Int(rows) / 4))
    }

    _ = screen.text()
  }

  screen.resize((80, 24))
  expect screen.text().contains("D lean")
}

fn due_progress(filled: Size) -> Text { "■".repeat(filled) + "─".repeat(36 - filled) }

test "the header's bar is empty only at the start, and full only at the stop" {
  var screen = Screen.at_first_stop([])
  expect screen.picture().words(0, 21, 59) == due_progress(36)
  for (frame, filled) in [(0, 0), (1, 1), (410, 18), (411, 19), (820, 35)] {
    var replaying = Screen.at_replay_frame(:orchard, frame, :ansi256)
    expect replaying.picture().words(0, 21, 59) == due_progress(filled)
  }
}
