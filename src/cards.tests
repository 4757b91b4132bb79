// These tests read a rest stop's card off the screen, and compare it with the trip's accounts.
import ./screen { Picture, Screen, ada_topples, ben_topples, hue_for, hue_of, watch_a_trip }
import ./sides { Pair }

test "each account is under its own child's name, and adds up to the treats that are drawn" {
  var stops = 0
  watch_a_trip(each(1, 2), (trip, picture) => {
    accounts = trip.stop else return
    expect accounts.left != accounts.right
    for (side, name, column) in [(Side.left, "Ada", 6), (Side.right, "Ben", 46)] {
      account = accounts.of(side)
      scoldings = trip.leg.cabin.blame.of(side) / 100
      tenths = 10 * trip.leg.cabin.territory.of(side) / trip.leg.road.length()
      expect picture.half_rows(side, 2, 7) == [
        name,
        "treats so far {account.brought}",
        "territory {trip.leg.cabin.territory.of(side).with_commas()}",
        "{tenths / 10}.{tenths % 10} strips on average +{account.earned}",
        "holding the most +{account.bonus}",
        "{scoldings} scolding{if scoldings == 1 { "" } else { "s" }} -{account.docked}",
        "treats {trip.treats.of(side)}",
      ]

      expect hue_of(picture.rows[2][column].color) == hue_for(side)
      expect picture.half_rows(side, 9, 2).join("") == "●".repeat(trip.treats.of(side))
    }

    if not trip.is_over() { expect picture.words(11) == "" }
    stops += 1
  })

  expect stops == 3
}

test "the strips held on average are rounded down to a tenth" {
  var screen = Screen(seed: 21)
  screen.drive_to_stop()
  picture = screen.picture()
  expect picture.half_rows(:left, 4, 2) == ["territory 192", "0.2 strips on average +0"]
  expect picture.half_rows(:right, 4, 2) == ["territory 383", "0.4 strips on average +0"]
  expect screen.trip().treats == Pair { left: 0, right: 2 }
}

test "the strips held on average explain the treats that were earned" {
  var screen = Screen.at_first_stop(ben_topples)
  expect screen.picture().half_rows(:left, 4, 2) == ["territory 4,690", "5.7 strips on average +6"]
  expect screen.picture().half_rows(:right, 4, 2) == ["territory 2,029", "2.4 strips on average +2"]
  expect screen.trip().treats == Pair { left: 8, right: 2 }
}

test "a scolding is docked from the treats that were earned" {
  var screen = Screen.at_first_stop(ada_topples)
  expect screen.picture().half_rows(:left, 4, 5) == [
    "territory 3,728",
    "4.5 strips on average +5",
    "holding the most +2",
    "1 scolding -2",
    "treats 5",
  ]
  expect screen.picture().half_rows(:right, 4, 2) == ["territory 1,397", "1.7 strips on average +2"]
  expect screen.trip().treats == Pair { left: 5, right: 2 }
}

// The sneaks lean whenever the parent is watching the road, and anyone else keeps retreating.
fn arrival(seed: Int, sneaks: [Side]) -> Screen {
  var screen = Screen(seed: seed)
  while not screen.trip().is_over() {
    screen.app.go_on()
    is_safe = screen.trip().leg.gaze() is :road
    for side in Side.all {
      screen.app.choose(
        side,
        if not sneaks.has(side) { :retreat } else if is_safe { :lean } else { :sit },
      )
    }

    screen.app.advance()
  }

  screen
}

test "the verdict names the child with more treats" {
  (side, name) = each((Side.left, "Ada"), (Side.right, "Ben"))
  var screen = arrival(1, [side])
  expect screen.trip().treats.of(side) > screen.trip().treats.of(side.other())
  expect screen.picture().words(11) == "{name} rules the back seat!"
}

test "the verdict is a tie when treats are equal, whether or not there are any" {
  sneaks: List<Side> = if each(true, false) { [:left, :right] } else { [] }
  for seed in 0..100 {
    var screen = arrival(seed, sneaks)
    treats = screen.trip().treats
    if treats.left != treats.right { continue }
    expect (treats.left == 0) == sneaks.is_empty()
    expect screen.picture().words(11) == "A tie. You'll have to share."
    return
  }

  panic("no trip ended in a tie")
}

test "a prompt is clear of the seat and the children's heads" {
  var paused = Screen("4p"), resting = Screen(), arrived = arrival(1, [])
  resting.drive_to_stop()
  for picture in [paused.picture(), resting.picture(), arrived.picture()] {
    expect picture.words(12).contains("Enter")
    expect picture.rows[13].all(cell => cell.char == ' ' and cell.background == paint.upholstery)
  }
}

test "each stop has its own heading, and names the leg that comes next" {
  var screen = Screen(seed: 21)
  screen.drive_through(:gorge)
  expect screen.picture().words(1) == "REST STOP: THE LAST GAS FOR 50 MILES"
  expect screen.picture().words(12)
    == "Press Enter to drive on to Goat Pass, or R for what the parent saw"
  screen.drive_through(:pass)
  expect screen.picture().words(1) == "WE'RE HERE: GRANDMA'S HOUSE"
}

test "the first stop of README.md's example is as it's shown there" {
  var screen = Screen("2", seed: 21)
  screen.drive_to_stop()
  picture = screen.picture()
  expect screen.trip().leg.tick / 20 == 41
  expect List.filled_by(8, line => picture.words(1 + line)) == [
    "REST STOP: THE FARM STAND",
    "Ada Ben",
    "treats so far 0 treats so far 0",
    "territory 152 territory 7,230",
    "0.1 strips on average +0 8.8 strips on average +9",
    "holding the most +0 holding the most +2",
    "0 scoldings -0 0 scoldings -0",
    "treats 0 treats 11",
  ]
}
