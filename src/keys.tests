import ./road { Route }
import ./screen { Screen, down, escape, left, right, up }

fn stances_after(keys: Str) -> Text {
  var screen = Screen()
  screen.press(keys)
  children = screen.trip().leg.cabin.children
  "{children.left.stance.name} {children.right.stance.name}"
}

test "each child has keys of their own" {
  expect stances_after(each("d{down}", "dk", "DK")) == "leaning bracing"
  expect stances_after(each("s{right}", "sl")) == "bracing retreating"
  expect stances_after(each("a{left}", "aj")) == "retreating leaning"
  expect stances_after(each("d{left}w{up}", "djwi")) == "sitting sitting"

  var screen = Screen()
  expect screen.picture().half(:left, 23) == "D lean S brace A retreat W sit"
  expect screen.picture().half(:right, 23) == "← lean ↓ brace → retreat ↑ sit"
}

test "Ben can still brace while Ada holds Shift" {
  shift_down = "\x1b[1;2B"
  expect stances_after("D{shift_down}") == "leaning bracing"
}

// The players share a keyboard, so one's Shift is on the other's keys too.
test "Shift doesn't change what any key does" (key: Key) {
  var plain = Screen(), shifted = Screen()
  plain.session.send_event(:key(key, :plain))
  shifted.session.send_event(:key(key, :shift))
  expect shifted.text() == plain.text()
}

test "the title offers each rival, and a friend" {
  expect Screen("").app.phase() is :title
  for (key, level) in [("1", "dozy"), ("2", "sly"), ("3", "ruthless")] {
    var screen = Screen(key)
    expect screen.text().contains("the {level} computer")
  }

  expect Screen("4").app.game?.rival is none
}

test "the computer moves its own child, and the keys can't" {
  var screen = Screen("3{down}")
  expect screen.trip().leg.cabin.children.right.stance is :sitting
  screen.wait(10)
  expect screen.trip().leg.cabin.children.right.stance is :leaning
  expect screen.trip().leg.cabin.children.left.stance is :sitting
}

test "nothing happens in a pause" {
  var screen = Screen("2")
  screen.wait(5)
  before = screen.trip().leg
  screen.press(each("p", "q") + "d")
  screen.wait(20)
  expect screen.text().contains("PAUSED") and screen.trip().leg == before
  screen.press(each("p", "\r"))
  screen.wait(1)
  expect screen.trip().leg.tick == 6
}

// Checks that the header offers P if it pauses, and only then.
fn Screen.offers_pause(edit self) -> Bool {
  var pressed = copy @app
  press(edit pressed, :char('p'))
  is_offered = @picture().words(0).contains("P pause")
  expect is_offered == (@app.phase() is not :paused and pressed.phase() is :paused)
  is_offered
}

test "the header offers P just where it pauses" {
  var screen = Screen("")
  expect not screen.offers_pause()
  screen.press("4p")
  expect not screen.offers_pause()
  for route in Route.all {
    screen.press("\r")
    expect screen.offers_pause()
    screen.drive_to_stop()
    expect screen.offers_pause() == (route is not :pass)
    screen.press("r")
    expect not screen.offers_pause()
    screen.press("q")
  }
}

test "a stray Q or M doesn't end a trip" {
  expect not Screen("4q").session.has_quit() and not Screen("4qq").session.has_quit()
  expect Screen("4m").app.phase() is :driving and Screen("4pm").app.phase() is :title
}

test "Q pauses, a second Q asks, and only Y, N and Esc answer" {
  var screen = Screen("4q", seed: 21)
  pause = screen.picture()
  screen.press("y")
  expect pause.words(1) == "PAUSED" and screen.picture() == pause

  screen.press("q")
  question = screen.picture()
  expect question.words(5) == "Quit this trip?" and question.words(12) == "Y quit N or Esc back"
  for key in ["q", "p", "m", "r", "\r", "d", "j"] {
    screen.press(key)
    screen.wait(1)
    expect screen.picture() == question
  }

  screen.press(each(escape, "n", "N"))
  expect screen.picture() == pause and not screen.session.has_quit()
  screen.press(each("qy", "QY"))
  expect screen.session.has_quit()
}

test "one Q quits on the title, and at Grandma's" {
  expect Screen("q").session.has_quit()
  var screen = Screen.at_grandmas("4")
  screen.press("q")
  expect screen.session.has_quit()
}

test "holding Q to leave a replay stops at a question, and the trip is still there" {
  var screen = Screen.at_first_stop([])
  screen.press("r\r")
  for _ in 0..10 {
    screen.press("q")
    screen.session.advance(30ms)
  }

  expect not screen.session.has_quit() and screen.text().contains("Quit this trip?")
  screen.press("n")
  expect screen.text().contains("PAUSED") and not screen.text().contains("Quit this trip?")
  screen.press("\r")
  expect screen.picture().words(4) == "territory 192 territory 383"
}

test "P and Esc resume any pause, including one that the game made by itself" {
  var screen = Screen(seed: 21)
  screen.press(escape)
  expect screen.picture().words(1) == "PAUSED"
  screen.press(escape)
  screen.wait(1)
  expect screen.trip().leg.tick == 1

  for (key, tick) in [("p", 2), (escape, 3)] {
    screen.hold_up(1s)
    expect screen.picture().words(1) == "PAUSED"
    screen.press(key)
    screen.wait(1)
    expect screen.trip().leg.tick == tick
  }

  screen.drive_to_stop()
  stop = screen.picture()
  expect stop.words(4) == "territory 192 territory 383"
  screen.press(escape)
  expect screen.picture().words(1) == "PAUSED"
  screen.press(escape)
  expect screen.picture() == stop
}

test "a rest stop shows the accounts, and waits for Enter while the players mash their keys" {
  var screen = Screen("4")
  screen.drive_to_stop()
  screen.press("wasdijklm{left}")
  screen.wait(5)
  accounts = screen.trip().stop else panic("it left the stop")
  expect screen.text().contains("THE FARM STAND")
  expect screen.text().contains("territory {accounts.right.territory.with_commas()}")
  screen.press("\r")
  expect screen.text().contains("2/3 River Gorge")
}

test "M at Grandma's shows the title, and the next trip starts afresh on a new road" {
  var screen = Screen("", seed: 21)
  title = screen.picture()
  screen.press("4")
  screen.drive_through(:pass)
  screen.press("m")
  expect screen.picture() == title
  screen.press("4")
  expect screen.picture().words(0, 0, 22) == "1/3 Orchard Lane"
  expect screen.picture().words(20) == "Ada sitting treats 0 Ben sitting treats 0"
  screen.drive_to_stop()
  expect screen.trip().leg.tick == 796
  screen.press("r\r")
  screen.wait(800)
  expect screen.picture().words(2, 0, 22) == "39.7 s, frame 795"
}
