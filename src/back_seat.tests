// These tests read the seat and the gauges off the screen, and compare them with the game's state.
import ./road { Route }
import ./screen {
  Picture, Screen, ada_topples, ben_topples, down, hue_for, hue_of, in_16_colors,
  is_red_in_16_colors, watch_a_trip,
}
import ./seating { straining }
import ./sides { Pair }

// A cell for each tenth that's been begun, but the last cell only for the whole.
fn due_bar(amount: Size, whole: Size) -> Text {
  filled = List
    .filled_by(10, cell => cell)
    .count(cell => if cell == 9 { amount == whole } else { amount * 10 > cell * whole })

  "■".repeat(filled) + "─".repeat(10 - filled)
}

test "each child's gauges are their own" {
  var blames_differed = false
  watch_a_trip(4, (trip, picture) => {
    cabin = trip.leg.cabin
    for (side, name, column) in [(Side.left, "Ada", 2), (Side.right, "Ben", 44)] {
      child = cabin.children.of(side)
      doing = if child.is_off_balance() { "OFF BALANCE" } else { child.stance.name }
      expect picture.half(side, 20) == "{name} {doing} treats {trip.treats.of(side)}"
      expect hue_of(picture.rows[20][column].color) == hue_for(side)

      territory = cabin.territory.of(side).with_commas()
      expect picture.half(side, 21) == "puff {due_bar(child.puff, 200)} territory {territory}"

      blame = cabin.blame.of(side)
      expect picture.half(side, 22) == "blame {due_bar(blame % 100, 100)} scoldings {blame / 100}"
    }

    if cabin.blame.left % 100 > cabin.blame.right % 100 + 10 { blames_differed = true }
  })

  expect blames_differed
}

// Random moves seldom get this far.
test "only the child who's off balance is marked so" {
  side = each(Side.all)
  cabin = straining(6, side, :straight, :road)
  var frame = Frame.new((80, 24))
  for child in Side.all { draw_gauges(edit frame, child, cabin, 0) }
  expect frame.text().contains("{name_of(side)}   OFF BALANCE")
  expect frame.text().contains("{name_of(side.other())}   bracing")
}

test "the blame bar isn't full until the scolding" {
  var cabin = Cabin(), frame = Frame.new((80, 24))
  cabin.blame.left = each(81, 91, 99)
  draw_gauges(edit frame, :left, cabin, 0)
  expect frame.text().contains("blame ■■■■■■■■■─  scoldings 0")
}

test "each strip is shown in its holder's color and initial" {
  watch_a_trip(5, (trip, picture) => {
    seat = trip.leg.cabin.seat
    for strip in 0..16 {
      cell = picture.rows[19][17 + 3 * strip]
      expect (cell.char, hue_of(cell.background))
        == if strip < seat.strips_held(:left) {
          ('A', :orange)
        } else if strip >= 16 - seat.strips_held(:right) {
          ('B', :blue)
        } else {
          ('·', :gray)
        }
    }
  })
}

// The mark on each strip, from the left.
fn Picture.strips(self) -> Text { @words(19).replace(" ", "") }

// How far in a child is, how many strips have their initial, and the territory on their gauge.
fn Screen.standing(edit self, side: Side) -> (Int, Int, Text) {
  picture = @picture()
  territory = picture.half(side, 21).cut_text("territory ").1 else panic("there's no gauge")
  (@trip().leg.cabin.seat.reach.of(side), picture.strips().count(name_of(side)[..1]), territory)
}

test "a strip is shown and credited from 75 steps, on the way in and on the way out" {
  (side, lean, sit, totals) = each(
    (Side.left, "d", "w", Pair { left: 199, right: 383 }),
    (Side.right, "j", "i", Pair { left: 192, right: 390 }),
  )

  script: [(Size, Str)] = [(0, lean), (9, sit)]
  var screen = Screen(seed: 21)
  for (ticks, reach, strips, territory) in [
    (7, 70, 0, "0"),
    (8, 80, 1, "1"),
    (14, 75, 1, "7"),
    (15, 72, 0, "7"),
  ] {
    screen.drive_until(ticks, script)
    expect screen.standing(side) == (reach, strips, Text(territory))
  }

  screen.drive_to_stop()
  expect screen.picture().words(4) == "territory {totals.left} territory {totals.right}"
}

test "half of the last strip gives a child the whole seat" {
  script: [(Size, Str)] = [(222, "d"), (276, "w"), (388, "d")]
  var screen = Screen(seed: 21)
  screen.drive_until(426, script)
  expect screen.standing(:left).0 == 2295 and screen.picture().strips() == "AAAAAAAAAAAAAAA·"
  screen.drive_until(427, script)
  expect screen.standing(:left).0 == 2325 and screen.picture().strips() == "AAAAAAAAAAAAAAAA"
}

test "children who are pressed together leave no empty strip between them" {
  var screen = Screen(seed: 21)
  screen.drive_until(495, ben_topples)
  expect screen.trip().leg.cabin.seat.reach == Pair { left: 2047, right: 353 }
  expect screen.picture().strips() == "AAAAAAAAAAAAAABB"
}

test "a strip that's split evenly is shown as nobody's, and credited to nobody" {
  script: [(Size, Str)] = [(220, "d"), (280, "j")]
  var screen = Screen(seed: 21)
  screen.drive_until(320, script)
  before = screen.trip().leg.cabin.territory
  screen.drive_until(321, script)
  cabin = screen.trip().leg.cabin
  expect cabin.seat.reach == Pair { left: 2025, right: 375 }
  expect screen.picture().strips() == "AAAAAAAAAAAAA·BB"
  expect cabin.territory.left == before.left + 13 and cabin.territory.right == before.right + 2
}

test "a replay shows the strips as the road did" {
  var screen = Screen(seed: 21)
  screen.drive_until(315, ada_topples)
  expect screen.picture().strips() == "AAAAAAAAAAAAABBB"
  on_the_road = Side.all.map(side => screen.picture().half(side, 21))

  screen.drive_by_script(ada_topples)
  screen.press("r{down}\r" + "d".repeat(9))
  picture = screen.picture()
  expect picture.words(2, 0, 22) == "15.7 s, frame 315" and picture.strips() == "AAAAAAAAAAAAABBB"
  expect Side.all.map(side => picture.half(side, 21)) == on_the_road
}

// This believes only the screen.
test "in every tick, a child's territory grows by the strips that show their initial" {
  var screen = Screen(seed: 21), counted = Pair { left: 0, right: 0 }
  for ticks in 1..=821 {
    screen.drive_until(ticks, ben_topples)
    picture = screen.picture()
    for side in Side.all {
      counted.of(side) += picture.strips().count(name_of(side)[..1])
      expect picture.half(side, 21).ends_with("territory {counted.of(side).with_commas()}")
    }
  }

  expect counted == Pair { left: 4690, right: 2029 }
}

test "each child is drawn in their own pose, with their elbow as far as they've come" {
  watch_a_trip(6, (trip, picture) => {
    cabin = trip.leg.cabin
    for side in Side.all {
      // Both are read from the child's own door. A column is 50 steps.
      elbow = 16 + cabin.seat.reach.of(side) / 50
      for line, due in pose_of(cabin.children.of(side).stance).body {
        row = picture.rows[17 + line]
        cells = if side is :left { copy row } else { row.reversed() }
        body = cells[elbow - 11..elbow]
        expect body.map(cell => cell.char) == due.char_list()
        expect body.all(cell => cell.char == ' ' or hue_of(cell.color) == hue_for(side))
      }
    }
  })
}

// What's on each child's face in a row. A face is all of it that isn't drawn on the upholstery.
fn Picture.features(self, row: Size) -> List<Text> {
  runs = @rows[row][2..78].chunks_by(cell => cell.background)
  faces = runs.filter(run => run[0].background != upholstery)
  faces.map(face => Text(face.map(cell => "{cell.char}").join("").trim()))
}

test "children who lean glare at each other, and both screw up their eyes to brace" {
  var screen = Screen(seed: 21)
  screen.press("dj")
  expect screen.picture().features(15) == ["¬ ¬", "⌐ ⌐"]
  screen.press("sk")
  expect screen.picture().features(15) == ["> <", "> <"]
}

test "in 16 colors, Ada's face isn't the color of her body" {
  var screen = Screen(seed: 21, palette: :ansi16)
  picture = screen.picture()
  (mouth, body) = (picture.rows[16][10], picture.rows[17][10])
  expect mouth.char == '‿' and body.char == '█'
  expect in_16_colors(mouth.background) != in_16_colors(body.color)
}

// Hair and bodies are drawn on the upholstery, and each face is a patch of 5 by 2 cells.
fn expect_clear_faces(picture: Picture) {
  cells = picture.rows[14..19].flat_map(row => copy row[2..78])
  faces = cells.filter(cell => cell.background != upholstery).map(cell => cell.background)
  figures = cells.filter(cell => cell.background == upholstery and cell.char is not ' ' | '┊')
  expect faces.size == 20 and not figures.is_empty()
  for face in Set.of(faces) {
    expect not is_red_in_16_colors(face)
    expect figures.all(cell => in_16_colors(cell.color) != in_16_colors(face))
  }
}

test "in 16 colors, no face is red or the color of a body or hair, in any pose" {
  var frame = Frame.new((80, 24))
  stance = each(Stance.all)
  paint.fill_rows(edit frame, 0, 24, upholstery)
  for side in Side.all {
    draw_child(edit frame, side, 0, pose_of(stance), skin_in(:ansi16))
  }

  expect_clear_faces(Picture.of(frame))
}

test "in 16 colors, the faces are clear on the title, and on each leg's road, look, stop and replay" {
  var screen = Screen("", seed: 21, palette: :ansi16)
  expect_clear_faces(screen.picture())
  screen.press("4")
  for _ in Route.all {
    expect_clear_faces(screen.picture())
    while screen.trip().leg.gaze() is not :mirror { screen.app.advance() }
    watched = screen.picture()
    expect watched.words(3, 28, 52) == "WATCHING"
      and is_red_in_16_colors(watched.rows[3][28].background)
    expect watched.features(15) == ["o o", "o o"] and watched.features(16) == ["‿", "‿"]
    expect_clear_faces(watched)

    screen.drive_to_stop()
    expect_clear_faces(screen.picture())
    screen.press("r\r")
    expect_clear_faces(screen.picture())
    screen.press("qq\r")
  }
}

test "a child who's trapped with the whole seat has nowhere to fall, and only loses puff" {
  script: [(Size, Str)] = [
    (144, "d"),
    (199, "w"),
    (218, "d"),
    (239, "w"),
    (329, "d"),
    (349, "k"),
    (355, "l"),
  ]

  var screen = Screen(seed: 22)
  screen.drive_until(356, script)
  puff = screen.trip().leg.cabin.children.left.puff
  expect screen.text().contains("Ada   toppling") and screen.text().contains("WATCHING")
  while screen.text().contains("Ada   toppling") {
    screen.wait(1)
    expect screen.picture().strips() == "A".repeat(16) and screen.trip().leg.cabin.blame.left == 0
  }

  expect screen.trip().leg.cabin.children.left.puff < puff
  screen.drive_to_stop()
  picture = screen.picture()
  expect picture.words(4) == "territory 7,336 territory 153"
  expect picture.words(8) == "treats 11 treats 0"
  screen.press("r")
  expect screen.text().contains("The parent saw nothing.")
}
