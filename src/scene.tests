import ./screen { Screen, down, left }

test "the first bend is announced, and painted on the road, before the car reaches it" {
  var screen = Screen()
  screen.wait(30)
  expect screen.text().contains("now   straight")
  expect screen.text().contains("in 1.5s  sharp left ▶ ▶")
  expect screen.text().lines()[1..12].any(line => line.contains("▶ ▶"))
  screen.wait(30)
  expect screen.text().contains("now   sharp left ▶ ▶")
}

test "the cushion shows who holds each strip" {
  var screen = Screen()
  screen.press("d{left}")
  screen.wait(15)
  screen.press(down)
  screen.wait(15)
  expect screen.text().contains(" A  A{"  ·".repeat(13)}  B")
}

test "the mirror warns, then watches, and the parent names the child who shoved" {
  var screen = Screen()
  expect screen.text().contains("eyes on the road")
  while screen.trip().leg.gaze() is :road { screen.wait(1) }
  expect screen.text().contains("hmm...?")
  while screen.trip().leg.gaze() is not :mirror or screen.trip().leg.ahead(0) is not :straight {
    screen.wait(1)
  }

  screen.press("d")
  screen.wait(10)
  expect screen.text().contains("WATCHING")
  expect screen.text().contains("Ada, I saw that.")
}

fn due_progress(filled: Size) -> Text { "■".repeat(filled) + "─".repeat(36 - filled) }

test "the header's bar is empty only at the start, and full only at the stop" {
  var screen = Screen.at_first_stop([])
  expect screen.picture().words(0, 21, 59) == due_progress(36)
  for (frame, filled) in [(0, 0), (1, 1), (410, 18), (411, 19), (820, 35)] {
    var replaying = Screen.at_replay_frame(:orchard, frame, :ansi256)
    expect replaying.picture().words(0, 21, 59) == due_progress(filled)
  }
}
