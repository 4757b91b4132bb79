// These tests read the seat and the gauges off the screen, and compare them with the game's state.
import ./screen { Picture, hue_for, hue_of, watch_a_trip }
import ./seat { Push }
import ./sides { Pair }

// Ada's half of the screen is the left one.
fn Picture.gauge(self, side: Side, row: Size) -> Text {
  if side is :left { @words(row, 0, 40) } else { @words(row, 40, 80) }
}

// A cell for each tenth that's been begun, but the last cell only for the whole.
fn due_bar(amount: Size, whole: Size) -> Text {
  filled = List
    .filled_by(10, cell => cell)
    .count(cell => if cell == 9 { amount == whole } else { amount * 10 > cell * whole })

  "■".repeat(filled) + "─".repeat(10 - filled)
}

test "each child's gauges are their own" {
  var blames_differed = false
  watch_a_trip(4, (trip, picture) => {
    cabin = trip.leg.cabin
    for (side, name, column) in [(Side.left, "Ada", 2), (Side.right, "Ben", 44)] {
      child = cabin.children.of(side)
      doing = if child.is_off_balance() { "OFF BALANCE" } else { child.stance.name }
      expect picture.gauge(side, 20) == "{name} {doing} treats {trip.treats.of(side)}"
      expect hue_of(picture.rows[20][column].color) == hue_for(side)

      territory = cabin.territory.of(side).with_commas()
      expect picture.gauge(side, 21) == "puff {due_bar(child.puff, 200)} territory {territory}"

      blame = cabin.blame.of(side)
      expect picture.gauge(side, 22) == "blame {due_bar(blame % 100, 100)} scoldings {blame / 100}"
    }

    if cabin.blame.left % 100 > cabin.blame.right % 100 + 10 { blames_differed = true }
  })

  expect blames_differed
}

// Random moves seldom get this far.
test "only the child who's off balance is marked so" {
  side = each(Side.all)
  var cabin = Cabin(), frame = Frame.new((80, 24))
  cabin.seat.shift(Pair { left: Push { steps: 1200 }, right: Push { steps: 1200 } })
  cabin.choose(side, :lean)
  cabin.choose(side.other(), :brace)
  for _ in 0..6 { cabin = cabin.after(:straight, :road) }

  for child in Side.all { draw_gauges(edit frame, child, cabin, 0) }
  expect frame.text().contains("{name_of(side)}   OFF BALANCE")
  expect frame.text().contains("{name_of(side.other())}   bracing")
}

test "the blame bar isn't full until the scolding" {
  var cabin = Cabin(), frame = Frame.new((80, 24))
  cabin.blame.left = each(81, 91, 99)
  draw_gauges(edit frame, :left, cabin, 0)
  expect frame.text().contains("blame ■■■■■■■■■─  scoldings 0")
}

test "each strip is shown in its holder's color and initial" {
  watch_a_trip(5, (trip, picture) => {
    seat = trip.leg.cabin.seat
    for strip in 0..16 {
      cell = picture.rows[19][17 + 3 * strip]
      expect (cell.char, hue_of(cell.background))
        == if strip < seat.strips_held(:left) {
          ('A', :orange)
        } else if strip >= 16 - seat.strips_held(:right) {
          ('B', :blue)
        } else {
          ('·', :gray)
        }
    }
  })
}

test "each child is drawn in their own pose, with their elbow as far as they've come" {
  watch_a_trip(6, (trip, picture) => {
    cabin = trip.leg.cabin
    for side in Side.all {
      // Both are read from the child's own door. A column is 50 steps.
      elbow = 16 + cabin.seat.reach.of(side) / 50
      for line, due in pose_of(cabin.children.of(side).stance).body {
        row = picture.rows[17 + line]
        cells = if side is :left { copy row } else { row.reversed() }
        body = cells[elbow - 11..elbow]
        expect body.map(cell => cell.char) == due.char_list()
        expect body.all(cell => cell.char == ' ' or hue_of(cell.color) == hue_for(side))
      }
    }
  })
}
