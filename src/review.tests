// These tests look back on whole trips, to check that it shows what happened and changes nothing.
import random
import ./road { Route }
import ./screen { Cell, Picture, Screen, down, escape, left, right, three_leans, up }

fn Screen.play_leg(edit self, edit rng: random.Rng) {
  while @app.phase() is :driving {
    @move_at_random(edit rng)
    @app.advance()
  }
}

fn Screen.review(self) -> Review { @app.game?.review else panic("no review is open") }

// All but the places where a replay has its marks, and the road its keys.
fn Picture.unmarked(self) -> List<List<Cell>> {
  List.filled_by(23, row => match row {
    0 => copy @rows[row][..70]
    1..=3 => copy @rows[row][22..58]
    else => copy @rows[row]
  })
}

test "a replay's frames are the screens that were shown on the road, in every leg" {
  var screen = Screen(seed: 4), rng = random.new(4)
  for route in Route.all {
    var shown = List<(Size, Picture)>()
    for tick in 0..screen.trip().leg.road.length() {
      screen.move_at_random(edit rng)

      // Ben leans just when it's excused, so that each stop changes his treats.
      screen.app.choose(
        :right,
        if screen.trip().leg.ahead(0).slide(:right) >= 30 { :lean } else { :sit },
      )
      if tick % 11 == 0 { shown.push((tick, screen.picture())) }
      screen.app.advance()
    }

    screen.press("r\r")
    for (tick, picture) in shown {
      expect screen.review().replay?.frame == tick
      expect screen.picture().unmarked() == picture.unmarked()
      for _ in 0..11 { screen.app.advance_replay() }
    }

    account = screen.trip().stop?.right else panic("it's at a stop")
    expect screen.trip().leg.route == route and account.kept > account.brought
    screen.press("qq\r")
  }
}

test "a frame shows the computer's move for its tick" {
  var screen = Screen("3", seed: 21)
  screen.drive_to_stop()
  screen.press("r\rddd")
  expect screen.picture().half(:right, 20) == "Ben sitting treats 0"
  screen.press("d")
  expect screen.picture().half(:right, 20) == "Ben leaning treats 0"
  expect screen.picture().half(:right, 23) == "moved 10, car 0, blame 0"
}

// Plays each row to its end. It skips most of the drawing, to save time.
fn Screen.watch_every_row(edit self) {
  @press("r")
  for row in 0..=@review().incidents.size {
    @press("\r")
    expect @review().row == row
    while @review().replay?.is_held == false { @app.advance_replay() }
    @wait(2)
    @press("q{down}")
  }

  @press(escape)
}

test "watching every row changes no leg, account or verdict, nor the rematch" {
  var watcher = Screen("3", seed: 21), other = Screen("3", seed: 21)
  var watcher_rng = random.new(1), other_rng = random.new(1)

  // The fourth leg is the rematch's first.
  for _ in 0..4 {
    watcher.play_leg(edit watcher_rng)
    other.play_leg(edit other_rng)
    watcher.watch_every_row()
    expect watcher.trip().leg == other.trip().leg and watcher.trip().stop == other.trip().stop
    expect watcher.picture() == other.picture()
    watcher.press("\r")
    other.press("\r")
  }

  expect watcher.trip().leg.route is :gorge
}

test "a later stop lists only its own leg's incidents" {
  var screen = Screen.at_first_stop(three_leans)
  screen.press("r{down}q\r")
  screen.drive_by_script(List.filled_by(10, lean => (Size(70 * lean), "j"[..])))
  screen.press("r")
  incidents = screen.review().incidents
  expect screen.review().row == 0 and not incidents.is_empty()
  expect incidents.all(incident => incident.side is :right)
  expect incidents.sum(incident => incident.figures.blame) == screen.trip().leg.cabin.blame.right
}

test "at Grandma's, Enter plays the chosen row, and going back shows the verdict again" {
  var screen = Screen.at_grandmas("2")
  verdict = screen.picture()
  expect verdict.words(12).contains("R what the parent saw")
  screen.press("r")
  expect screen.text().contains("3/3 Goat Pass") and screen.text().contains("> Whole leg")
  screen.press("\r\r")
  expect screen.text().contains("3/3 Goat Pass") and screen.text().contains("REPLAY")
  screen.press("qq")
  expect screen.picture() == verdict and not screen.session.has_quit()
}

test "only Esc and Q leave the list or a replay" {
  var screen = if each(true, false) {
    Screen.at_grandmas("2")
  } else {
    Screen.at_first_stop(three_leans)
  }

  leg = screen.trip().leg
  screen.press(each("r", "r\r "))
  before = screen.picture()
  screen.press("pmr1234ijkl")
  expect screen.picture() == before
  screen.press("wasd{up}{down}{left}{right} \r\r\r")
  screen.wait(5)
  expect screen.app.phase() is :listing | :replaying and screen.trip().leg == leg
}

type Step = press(key: u8) | wait | skip(frames: u8) | resize(columns: u8, rows: u8)

test "any keys, at any time and size, leave the stop as it was" (seed: Int, steps: [Step]) {
  keys = "wssadd  pmr\r\r\rq"
  var screen = Screen("2", seed: seed), rng = random.new(seed)
  screen.play_leg(edit rng)
  stop = screen.picture()
  for step in steps.first_items(16) {
    screen.press("r")
    match step {
      :press(key) => screen.press("{Char(keys[key % keys.size])}")
      :wait => screen.wait(4)
      :skip(frames) => for _ in 0..frames { screen.app.advance_replay() }
      :resize(columns, rows) => screen.resize((Int(columns), Int(rows) / 4))
    }
  }

  screen.resize((80, 24))
  for _ in 0..2 {
    if screen.app.phase() is :listing | :replaying { screen.press("q") }
  }

  expect screen.picture() == stop
}
