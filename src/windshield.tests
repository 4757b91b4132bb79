// A player decides when to lean by the road's colors and arrows, so these tests read both off the
// screen, and compare them with what the road will do.
import ./cabin { Cabin }
import ./screen {
  Cell, Hue, Picture, Screen, hue_for, hue_of, in_16_colors, is_red_in_16_colors, watch_a_trip,
}
import ./sides { Side }

const due_markings = Color.numbered(252)

// The color of the child who's thrown toward the middle, or red if both are.
fn due_hue(stretch: Stretch) -> Hue {
  match Side.all.filter(side => stretch.slide(side) > 0) {
    [] => :gray
    [side] => hue_for(side)
    else => :red
  }
}

// More arrows for a harder throw, and they point the way that it goes.
table due_arrows(ada_slide: Int, ben_slide: Int) -> Str {
  0  | 0  => ""
  30 | 30 => "▶ ◀"
  15 | _  => "▶"
  30 | _  => "▶ ▶"
  42 | _  => "▶ ▶ ▶"
  _  | 15 => "◀"
  _  | 30 => "◀ ◀"
  _  | 42 => "◀ ◀ ◀"
  _  | _  => "no such road"
}

fn arrows_for(stretch: Stretch) -> Str { due_arrows(stretch.slide(:left), stretch.slide(:right)) }

// The stretches of the next four seconds, nearest first.
fn in_sight(leg: Leg) -> List<Stretch> {
  var stretches = List.filled_by(81, ticks => leg.road.at(leg.tick + ticks))
  stretches.dedup()
  stretches
}

// Each row of cells has two lines of pixels.
fn Cell.pixel(self, is_upper: Bool) -> Color {
  if is_upper and @char == '▀' { @color } else { @background }
}

// The tarmac in one line of pixels, where line 0 is under the car and line 15 is at the horizon.
fn Picture.tarmac(self, route: Route, line: Size) -> List<(Int, Color)> {
  var pixels = List<(Int, Color)>()
  for column, cell in @rows[11 - line / 2] {
    color = cell.pixel(is_upper: line % 2 == 1)
    is_ground = scenery_of(route).ground.any(number => color == :numbered(number))
    if not is_ground and color != due_markings { pixels.push((column, color)) }
  }

  pixels
}

fn Picture.road_hues(self, route: Route) -> List<Hue> {
  List.filled_by(16, line => {
    var hues = @tarmac(route, line).map(((_, color)) => hue_of(color))
    hues.dedup()
    [hue] = hues else panic("line {line} of the road is {hues}")
    hue
  })
}

fn Picture.arrows(self, row: Size) -> Text {
  @rows[row].filter(cell => cell.char is '▶' | '◀').map(cell => "{cell.char}").join(" ")
}

test "the road is painted in the colors and arrows of what it will do, as far as the horizon" {
  var kinds_seen = List<Stretch>()
  watch_a_trip(1, (trip, picture) => {
    if trip.stop is not none { return }
    stretches = in_sight(trip.leg)
    hues = picture.road_hues(trip.leg.route)

    // A straight parts any two bends, so each band of color is the next stretch.
    bands = hues.chunks_by(hue => hue).list()
    expect bands.map(band => band[0]) == stretches.map(stretch => due_hue(stretch))

    var lines = List<Stretch>()
    for at, band in bands { lines.grow_by(band.size, stretches[at]) }
    for row in 0..8 {
      (near, far) = (lines[2 * row], lines[2 * row + 1])
      expect picture.arrows(11 - row) == if near == far { arrows_for(near) } else { "" }
      if near == far { kinds_seen.push_unique(near) }
    }
  })

  expect kinds_seen.size == 8
}

test "in 16 colors, the ground beside a bend or braking isn't the color of any road" {
  (route, frame, hues) = each(
    (Route.gorge, 50, [Hue.orange, :gray]),
    (Route.gorge, 215, [Hue.red, :blue]),
    (Route.pass, 50, [Hue.blue, :gray]),
    (Route.orchard, 50, [Hue.orange, :gray]),
  )

  var screen = Screen.at_replay_frame(route, frame, :ansi16)
  picture = screen.picture()
  expect hues.all(hue => picture.road_hues(route).has(hue))

  stretches: [Stretch] = [:straight, :bend(:left, :sharp), :bend(:right, :sharp), :braking]
  roads = stretches.map(stretch => in_16_colors(:numbered(tarmac_of(stretch))))
  for row in picture.rows[4..12] {
    for cell in [row[0], row[79]] {
      for is_upper in [true, false] { expect not roads.has(in_16_colors(cell.pixel(is_upper))) }
    }
  }
}

test "in 16 colors, only the mirror is red at the top of River Gorge" {
  var screen = Screen.at_replay_frame(:gorge, 330, :ansi16)
  picture = screen.picture()
  expect picture.words(3, 28, 52) == "WATCHING"
  expect is_red_in_16_colors(picture.rows[3][28].background)
  for row in picture.rows[1..4] {
    for cell in row[22..28] + row[52..58] {
      for is_upper in [true, false] { expect not is_red_in_16_colors(cell.pixel(is_upper)) }
    }
  }
}

// The colors that a leg has shown in each part of the windshield.
data Swatches { road: List<Color> = [], ground: List<Color> = [], skyline: List<Color> = [] }

// This goes by where a pixel is, so it doesn't matter which code chose its color.
fn Swatches.add(edit self, leg: Leg, picture: Picture) {
  for line in 0..ground_lines {
    Crossing { center, half_width, .. } = crossing(leg.road, leg.tick, line)
    for column, cell in picture.rows[4 + line / 2] {
      // An arrow fills both of its cell's pixels, and near the horizon it can overhang the curb.
      if cell.color == paint.white { continue }

      edit part = if (F64(column) + 0.5 - center).abs() / half_width > 1.0 {
        @ground
      } else {
        @road
      }

      part.push_unique(cell.pixel(is_upper: line % 2 == 0))
    }
  }

  // The mirror hides the middle of the sky and the hills.
  for row in picture.rows[1..4] {
    for cell in row[..28] + row[52..] {
      for is_upper in [true, false] { @skyline.push_unique(cell.pixel(is_upper)) }
    }
  }
}

test "on every leg, the road stands out from the ground, and the hills from the sky" {
  var legs = List.filled(Route.all.size, Swatches {})
  watch_a_trip(21, each(:ansi16, :ansi256), (trip, picture) => {
    if trip.stop is none { legs[Int(trip.leg.route)].add(trip.leg, picture) }
  })

  // A straight, each child's bends, braking and the markings have colors of their own.
  roads = Set.of(legs.flat_map(shown => copy shown.road)).keys()
  expect roads.size == 5 and Set.of(roads.map(color => in_16_colors(color))).size == 5

  for shown in legs {
    for ground in shown.ground {
      for road in roads {
        expect ground != road and in_16_colors(ground) != in_16_colors(road)
      }
    }

    [sky, hills] = shown.skyline else panic("the sky and the hills are {shown.skyline}")
    expect in_16_colors(hills) != in_16_colors(sky)
    expect not is_red_in_16_colors(hills) and not is_red_in_16_colors(sky)
  }
}

test "the road curves the way that the car is turning" {
  watch_a_trip(2, (trip, picture) => {
    leg = trip.leg
    if trip.stop is none and leg.ahead(0) is :bend(turn, _) and leg.ahead(30) == leg.ahead(0) {
      tarmac = picture.tarmac(leg.route, 7)
      center = tarmac.sum(((column, _)) => column) / tarmac.size
      expect if turn is :left { center < 38 } else { center > 41 }
    }
  })
}

fn due_label(stretch: Stretch) -> Text {
  match stretch {
    :straight => "straight"
    :bend(turn, sharpness) => "{sharpness.name} {turn.name} {arrows_for(stretch)}"
    :braking => "braking ▶ ◀"
  }
}

test "the dashboard says what the road is doing, and how soon it does something else" {
  watch_a_trip(3, (trip, picture) => {
    if trip.stop is not none { return }
    now = trip.leg.road.at(trip.leg.tick)
    expect picture.half(:left, 12) == "now {due_label(now)}"
    expect hue_of(picture.rows[12][8].color) == due_hue(now)

    coming = List.filled_by(81, ticks => trip.leg.road.at(trip.leg.tick + ticks))
    if coming.find_where(stretch => stretch != now) is some(ticks) {
      seconds = (F64(ticks) / 20.0).to_fixed(1)
      expect picture.half(:right, 12) == "in {seconds}s {due_label(coming[ticks])}"
      expect hue_of(picture.rows[12][53].color) == due_hue(coming[ticks])
    } else {
      expect picture.half(:right, 12) == ""
    }
  })
}

fn blame_for_a_lean(side: Side, stretch: Stretch) -> Size {
  var cabin = Cabin()
  cabin.choose(side, :lean)
  cabin.after(stretch, :mirror).blame.of(side)
}

test "two arrows or more excuse a whole lean, and one arrow half" (side: Side, stretch: Stretch) {
  if stretch.slide(side) < 0 { return }
  whole = blame_for_a_lean(side, :straight)
  expect whole > 0
  expect blame_for_a_lean(side, stretch) == match arrows_of(stretch).words().count() {
    0 => whole
    1 => whole / 2
    else => 0
  }
}
