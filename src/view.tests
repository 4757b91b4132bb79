import ./screen { Screen, down, escape, left, right, up }

test "the first bend is announced, and painted on the road, before the car reaches it" {
  var screen = Screen()
  screen.wait(30)
  expect screen.text().contains("now   straight")
  expect screen.text().contains("in 1.5s  sharp left ▶ ▶")
  expect screen.text().lines()[1..12].any(line => line.contains("▶ ▶"))
  screen.wait(30)
  expect screen.text().contains("now   sharp left ▶ ▶")
}

fn stances_after(keys: Str) -> Text {
  var screen = Screen()
  screen.press(keys)
  children = screen.trip().leg.cabin.children
  "{children.left.stance.name} {children.right.stance.name}"
}

test "a tick takes a twentieth of a second, and keys don't hurry it" {
  var screen = Screen()
  screen.session.advance(49ms)
  screen.press("dsjk")
  expect screen.trip().leg.tick == 0
  screen.session.advance(1ms)
  screen.press("dsjk")
  expect screen.trip().leg.tick == 1
}

test "each child has keys of their own" {
  expect stances_after(each("d{down}", "dk", "DK")) == "leaning bracing"
  expect stances_after(each("s{right}", "sl")) == "bracing retreating"
  expect stances_after(each("a{left}", "aj")) == "retreating leaning"
  expect stances_after(each("d{left}w{up}", "djwi")) == "sitting sitting"

  var screen = Screen()
  expect screen.picture().half(:left, 23) == "D lean S brace A retreat W sit"
  expect screen.picture().half(:right, 23) == "← lean ↓ brace → retreat ↑ sit"
}

test "Ben can still brace while Ada holds Shift" {
  shift_down = "\x1b[1;2B"
  expect stances_after("D{shift_down}") == "leaning bracing"
}

// The players share a keyboard, so one's Shift is on the other's keys too.
test "Shift doesn't change what any key does" (key: Key) {
  var plain = Screen(), shifted = Screen()
  plain.session.send_event(:key(key, :plain))
  shifted.session.send_event(:key(key, :shift))
  expect shifted.text() == plain.text()
}

test "the cushion shows who holds each strip" {
  var screen = Screen()
  screen.press("d{left}")
  screen.wait(15)
  screen.press(down)
  screen.wait(15)
  expect screen.text().contains(" A  A{"  ·".repeat(13)}  B")
}

test "the mirror warns, then watches, and the parent names the child who shoved" {
  var screen = Screen()
  expect screen.text().contains("eyes on the road")
  while screen.trip().leg.gaze() is :road { screen.wait(1) }
  expect screen.text().contains("hmm...?")
  while screen.trip().leg.gaze() is not :mirror or screen.trip().leg.ahead(0) is not :straight {
    screen.wait(1)
  }

  screen.press("d")
  screen.wait(10)
  expect screen.text().contains("WATCHING")
  expect screen.text().contains("Ada, I saw that.")
}

test "the title offers each rival, and a friend" {
  expect Screen("").app.phase() is :title
  for (key, level) in [("1", "dozy"), ("2", "sly"), ("3", "ruthless")] {
    var screen = Screen(key)
    expect screen.text().contains("the {level} computer")
  }

  expect Screen("4").app.game?.rival is none
}

test "the opponent doesn't change a seed's trip" {
  expect Screen(each("1", "2", "3")).trip().leg == Screen("4").trip().leg
}

test "the computer moves its own child, and the keys can't" {
  var screen = Screen("3{down}")
  expect screen.trip().leg.cabin.children.right.stance is :sitting
  screen.wait(10)
  expect screen.trip().leg.cabin.children.right.stance is :leaning
  expect screen.trip().leg.cabin.children.left.stance is :sitting
}

test "nothing happens in a pause" {
  var screen = Screen("2")
  screen.wait(5)
  before = screen.trip().leg
  screen.press(each("p", "q") + "d")
  screen.wait(20)
  expect screen.text().contains("PAUSED") and screen.trip().leg == before
  screen.press(each("p", "\r"))
  screen.wait(1)
  expect screen.trip().leg.tick == 6
}

// Checks that the header offers P if it pauses, and only then.
fn Screen.offers_pause(edit self) -> Bool {
  var pressed = copy @app
  press(edit pressed, :char('p'))
  is_offered = @picture().words(0).contains("P pause")
  expect is_offered == (@app.phase() is not :paused and pressed.phase() is :paused)
  is_offered
}

test "the header offers P just where it pauses" {
  var screen = Screen("")
  expect not screen.offers_pause()
  screen.press("4p")
  expect not screen.offers_pause()
  for route in Route.all {
    screen.press("\r")
    expect screen.offers_pause()
    screen.drive_to_stop()
    expect screen.offers_pause() == (route is not :pass)
    screen.press("r")
    expect not screen.offers_pause()
    screen.press("q")
  }
}

test "a stray Q or M doesn't end a trip" {
  expect not Screen("4q").session.has_quit() and not Screen("4qq").session.has_quit()
  expect Screen("4m").app.phase() is :driving and Screen("4pm").app.phase() is :title
}

test "Q pauses, a second Q asks, and only Y, N and Esc answer" {
  var screen = Screen("4q", seed: 21)
  pause = screen.picture()
  screen.press("y")
  expect pause.words(1) == "PAUSED" and screen.picture() == pause

  screen.press("q")
  question = screen.picture()
  expect question.words(5) == "Quit this trip?" and question.words(12) == "Y quit N or Esc back"
  for key in ["q", "p", "m", "r", "\r", "d", "j"] {
    screen.press(key)
    screen.wait(1)
    expect screen.picture() == question
  }

  screen.press(each(escape, "n", "N"))
  expect screen.picture() == pause and not screen.session.has_quit()
  screen.press(each("qy", "QY"))
  expect screen.session.has_quit()
}

test "one Q quits on the title, and at Grandma's" {
  expect Screen("q").session.has_quit()
  var screen = Screen.at_grandmas("4")
  screen.press("q")
  expect screen.session.has_quit()
}

test "holding Q to leave a replay stops at a question, and the trip is still there" {
  var screen = Screen.at_first_stop([])
  screen.press("r\r")
  for _ in 0..10 {
    screen.press("q")
    screen.session.advance(30ms)
  }

  expect not screen.session.has_quit() and screen.text().contains("Quit this trip?")
  screen.press("n")
  expect screen.text().contains("PAUSED") and not screen.text().contains("Quit this trip?")
  screen.press("\r")
  expect screen.picture().words(4) == "territory 192 territory 383"
}

test "a rest stop shows the accounts, and waits for Enter while the players mash their keys" {
  var screen = Screen("4")
  screen.drive_to_stop()
  screen.press("wasdijklm{left}")
  screen.wait(5)
  accounts = screen.trip().stop else panic("it left the stop")
  expect screen.text().contains("THE FARM STAND")
  expect screen.text().contains("territory {accounts.right.territory.with_commas()}")
  screen.press("\r")
  expect screen.text().contains("2/3 River Gorge")
}

test "the last stop names the winner, and offers a rematch on new roads" {
  var screen = Screen("2")
  first_road = screen.trip().leg.road
  screen.drive_through(:pass)
  expect screen.text().contains("Ben rules the back seat!")
  screen.press("\r")
  expect screen.text().contains("the sly computer") and screen.trip().treats.right == 0
  expect screen.trip().leg.route is :orchard and screen.trip().leg.road != first_road
}

test "the opponent stays the same through a trip and its rematch" {
  var screen = Screen(each("1", "2", "3", "4"))
  level = screen.app.game?.rival?.level
  for _ in 0..3 {
    screen.drive_to_stop()
    screen.press("\r")
    expect screen.app.phase() is :driving and screen.app.game?.rival?.level == level
  }
}

test "a terminal that's too small pauses the trip until the player is ready" {
  var screen = Screen()
  screen.wait(3)
  screen.resize(each((79, 24), (80, 23)))
  screen.wait(10)
  expect screen.text().contains("needs 80 by 24") and screen.trip().leg.tick == 3
  screen.resize((80, 24))
  expect screen.text().contains("PAUSED")
}

test "a game that's held up pauses, but not for time spent in a pause or at a stop" {
  var screen = Screen(seed: 21)
  screen.wait(30)
  screen.hold_up(3s)
  expect screen.text().contains("PAUSED") and screen.trip().leg.tick == 30

  screen.hold_up(5s)
  screen.press("\r")
  screen.wait(791)
  expect screen.picture().words(4) == "territory 192 territory 383"

  screen.hold_up(5s)
  screen.press("\r")
  screen.wait(10)
  expect screen.text().contains("2/3 River Gorge") and screen.trip().leg.tick == 10
}

// Something that comes between two ticks, and how many milliseconds it takes.
type Delay = hold_up | hold_up_with_a_key | pause | question
type Milliseconds = Int where 50 <= it <= 800

// Gives the time that was spent on the road.
fn Screen.go_through(edit self, delay: Delay, time: Duration) -> Duration {
  if delay is :pause | :question {
    @press(if delay is :pause { "p" } else { "qq" })
    @hold_up(time)
    @press("n\r")
    @hold_up(50ms)
    return 50ms
  }

  if delay is :hold_up_with_a_key { @session.send_keys("w") }
  @hold_up(time)
  time
}

test "no tick is driven late, and no pause changes the leg" (delays: [(Delay, Milliseconds)]) {
  var screen = Screen("3", seed: 21), undisturbed = Screen("3", seed: 21)
  for (delay, milliseconds) in delays.first_items(12) {
    if screen.go_through(delay, milliseconds * 1ms) < 400ms {
      undisturbed.wait(1)
    } else {
      expect screen.text().contains("PAUSED")
      screen.press("\r")
    }

    expect screen.trip().leg == undisturbed.trip().leg
    expect screen.picture() == undisturbed.picture()
  }
}

test "0.4 s is the least that pauses, from the last tick or from when the car set off" {
  (time, is_paused) = each((200ms, false), (399ms, false), (400ms, true))
  var screen = Screen.at_first_stop([])
  screen.press("r\r")
  screen.hold_up(5s)
  screen.press("qq\r")
  screen.wait(each(0, 1, 30))
  screen.press(each("", "pp", "d"))
  tick = screen.trip().leg.tick
  screen.hold_up(time)
  expect screen.text().contains("PAUSED") == is_paused
  expect screen.trip().leg.tick == if is_paused { tick } else { tick + 1 }
}

test "a large terminal has the game in its middle" {
  var screen = Screen(size: (100, 30))
  expect screen.text().lines()[3].starts_with(" ".repeat(12) + "1/3 Orchard Lane")
}

type Step = press(key: u8) | wait | skip(ticks: u8) | drive_to_stop | resize(columns: u8, rows: u8)

test "any keys, at any time and size, leave a screen that can be drawn" (steps: [Step]) {
  keys = "wasdijkl1234pmqn\r\r\r"
  var screen = Screen()
  for step in steps.first_items(12) {
    match step {
      :press(key) => screen.session.send_keys("{Char(keys[key % keys.size])}")
      :wait => screen.session.advance(tick_time)
      :skip(ticks) => for _ in 0..ticks { screen.app.advance() }
      :drive_to_stop => screen.drive_to_stop()
      :resize(columns, rows) => screen.resize((Int(columns), Int(rows) / 4))
    }

    _ = screen.text()
  }

  screen.resize((80, 24))
  expect screen.text().contains("D lean")
}

test "P and Esc resume any pause, including one that the game made by itself" {
  var screen = Screen(seed: 21)
  screen.press(escape)
  expect screen.picture().words(1) == "PAUSED"
  screen.press(escape)
  screen.wait(1)
  expect screen.trip().leg.tick == 1

  for (key, tick) in [("p", 2), (escape, 3)] {
    screen.hold_up(1s)
    expect screen.picture().words(1) == "PAUSED"
    screen.press(key)
    screen.wait(1)
    expect screen.trip().leg.tick == tick
  }

  screen.drive_to_stop()
  stop = screen.picture()
  expect stop.words(4) == "territory 192 territory 383"
  screen.press(escape)
  expect screen.picture().words(1) == "PAUSED"
  screen.press(escape)
  expect screen.picture() == stop
}

test "M at Grandma's shows the title, and the next trip starts afresh on a new road" {
  var screen = Screen("", seed: 21)
  title = screen.picture()
  screen.press("4")
  screen.drive_through(:pass)
  screen.press("m")
  expect screen.picture() == title
  screen.press("4")
  expect screen.picture().words(0, 0, 22) == "1/3 Orchard Lane"
  expect screen.picture().words(20) == "Ada sitting treats 0 Ben sitting treats 0"
  screen.drive_to_stop()
  expect screen.trip().leg.tick == 796
  screen.press("r\r")
  screen.wait(800)
  expect screen.picture().words(2, 0, 22) == "39.7 s, frame 795"
}

fn due_progress(filled: Size) -> Text { "■".repeat(filled) + "─".repeat(36 - filled) }

test "the header's bar is empty only at the start, and full only at the stop" {
  var screen = Screen.at_first_stop([])
  expect screen.picture().words(0, 21, 59) == due_progress(36)
  for (frame, filled) in [(0, 0), (1, 1), (410, 18), (411, 19), (820, 35)] {
    var replaying = Screen.at_replay_frame(:orchard, frame, :ansi256)
    expect replaying.picture().words(0, 21, 59) == due_progress(filled)
  }
}

test "a trip that's started in a small terminal is paused before its first tick" {
  var screen = Screen("", size: (60, 20), seed: 21)
  expect screen.text().words().list().join(" ")
    == "The back seat needs 80 by 24 cells, and this terminal has 60 by 20. Enlarge it, or press Ctrl-C to quit."
  screen.press("4")
  screen.wait(20)
  screen.resize((80, 24))
  expect screen.picture().words(1) == "PAUSED" and screen.trip().leg.tick == 0
}
