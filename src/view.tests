import ./screen { Screen }

test "the opponent doesn't change a seed's trip" {
  expect Screen(each("1", "2", "3")).trip().leg == Screen("4").trip().leg
}

test "the last stop names the winner, and offers a rematch on new roads" {
  var screen = Screen("2")
  first_road = screen.trip().leg.road
  screen.drive_through(:pass)
  expect screen.text().contains("Ben rules the back seat!")
  screen.press("\r")
  expect screen.text().contains("the sly computer") and screen.trip().treats.right == 0
  expect screen.trip().leg.route is :orchard and screen.trip().leg.road != first_road
}

test "the opponent stays the same through a trip and its rematch" {
  var screen = Screen(each("1", "2", "3", "4"))
  level = screen.app.game?.rival?.level
  for _ in 0..3 {
    screen.drive_to_stop()
    screen.press("\r")
    expect screen.app.phase() is :driving and screen.app.game?.rival?.level == level
  }
}

test "a large terminal has the game in its middle" {
  var screen = Screen(size: (100, 30))
  expect screen.text().lines()[3].starts_with(" ".repeat(12) + "1/3 Orchard Lane")
}

type Step = press(key: u8) | wait | skip(ticks: u8) | drive_to_stop | resize(columns: u8, rows: u8)

test "any keys, at any time and size, leave a screen that can be drawn" (steps: [Step]) {
  typed = "wasdijkl1234pmqn\r\r\r"
  var screen = Screen()
  for step in steps.first_items(12) {
    match step {
      :press(key) => screen.session.send_keys("{Char(typed[key % typed.size])}")
      :wait => screen.session.advance(clocks.tick_time)
      :skip(ticks) => for _ in 0..ticks { screen.app.advance() }
      :drive_to_stop => screen.drive_to_stop()
      :resize(columns, rows) => screen.resize((Int(columns), Int(rows) / 4))
    }

    _ = screen.text()
  }

  screen.resize((80, 24))
  expect screen.text().contains("D lean")
}
