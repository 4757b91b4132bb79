import ./screen { Screen }

test "a tick takes a twentieth of a second, and keys don't hurry it" {
  var screen = Screen()
  screen.session.advance(49ms)
  screen.press("dsjk")
  expect screen.trip().leg.tick == 0
  screen.session.advance(1ms)
  screen.press("dsjk")
  expect screen.trip().leg.tick == 1
}

test "a terminal that's too small pauses the trip until the player is ready" {
  var screen = Screen()
  screen.wait(3)
  screen.resize(each((79, 24), (80, 23)))
  screen.wait(10)
  expect screen.text().contains("needs 80 by 24") and screen.trip().leg.tick == 3
  screen.resize((80, 24))
  expect screen.text().contains("PAUSED")
}

test "a trip that's started in a small terminal is paused before its first tick" {
  var screen = Screen("", size: (60, 20), seed: 21)
  expect screen.text().words().list().join(" ")
    == "The back seat needs 80 by 24 cells, and this terminal has 60 by 20. Enlarge it, or press Ctrl-C to quit."
  screen.press("4")
  screen.wait(20)
  screen.resize((80, 24))
  expect screen.picture().words(1) == "PAUSED" and screen.trip().leg.tick == 0
}

test "a game that's held up pauses, but not for time spent in a pause or at a stop" {
  var screen = Screen(seed: 21)
  screen.wait(30)
  screen.hold_up(3s)
  expect screen.text().contains("PAUSED") and screen.trip().leg.tick == 30

  screen.hold_up(5s)
  screen.press("\r")
  screen.wait(791)
  expect screen.picture().words(4) == "territory 192 territory 383"

  screen.hold_up(5s)
  screen.press("\r")
  screen.wait(10)
  expect screen.text().contains("2/3 River Gorge") and screen.trip().leg.tick == 10
}

// Something that comes between two ticks, and how many milliseconds it takes.
type Delay = hold_up | hold_up_with_a_key | pause | question
type Milliseconds = Int where 50 <= it <= 800

// Gives the time that was spent on the road.
fn Screen.go_through(edit self, delay: Delay, time: Duration) -> Duration {
  if delay is :pause | :question {
    @press(if delay is :pause { "p" } else { "qq" })
    @hold_up(time)
    @press("n\r")
    @hold_up(50ms)
    return 50ms
  }

  if delay is :hold_up_with_a_key { @session.send_keys("w") }
  @hold_up(time)
  time
}

test "no tick is driven late, and no pause changes the leg" (delays: [(Delay, Milliseconds)]) {
  var screen = Screen("3", seed: 21), undisturbed = Screen("3", seed: 21)
  for (delay, milliseconds) in delays.first_items(12) {
    if screen.go_through(delay, milliseconds * 1ms) < 400ms {
      undisturbed.wait(1)
    } else {
      expect screen.text().contains("PAUSED")
      screen.press("\r")
    }

    expect screen.trip().leg == undisturbed.trip().leg
    expect screen.picture() == undisturbed.picture()
  }
}

test "0.4 s is the least that pauses, from the last tick or from when the car set off" {
  (time, is_paused) = each((200ms, false), (399ms, false), (400ms, true))
  var screen = Screen.at_first_stop([])
  screen.press("r\r")
  screen.hold_up(5s)
  screen.press("qq\r")
  screen.wait(each(0, 1, 30))
  screen.press(each("", "pp", "d"))
  tick = screen.trip().leg.tick
  screen.hold_up(time)
  expect screen.text().contains("PAUSED") == is_paused
  expect screen.trip().leg.tick == if is_paused { tick } else { tick + 1 }
}
