// Draws the road ahead, and the dashboard that describes it. A bend is painted in the color of the
// child whom it throws toward the middle.
import extra/tui { Color, Frame }
import ./layout { dashboard_row, screen_columns, windshield_top }
import ./leg { Leg }
import ./paint { bold, color_of, ink }
import ./road { Road, Route, Stretch, sight_ticks, ticks_per_second }

// The picture has two pixels in each cell, one above the other.
const sky_lines = 6
const ground_lines = 16

// These are numbers in the terminal's 256 colors. Those in pairs alternate, to show the car's
// speed. With only 16 colors, browns turn into the red of a look or the yellow of Ada's bends, and
// blue greens into the cyan of Ben's. Hills need another hue than their sky, and not just a shade.
data Scenery { sky: u8, hills: u8, ground: [u8; 2], hill_height: F64 }

table scenery_of(route: Route) -> Scenery {
  :orchard => Scenery { sky: 153, hills: 65, ground: [71, 107], hill_height: 1.0 }
  :gorge   => Scenery { sky: 195, hills: 103, ground: [65, 108], hill_height: 1.7 }
  :pass    => Scenery { sky: 97, hills: 236, ground: [22, 28], hill_height: 2.3 }
}

table tarmac_of(stretch: Stretch) -> u8 {
  :straight        => 240
  :bend(:left, _)  => 130
  :bend(:right, _) => 25
  :braking         => 124
}

// The curbs, and the dashes down the middle of a straight.
const markings: u8 = 252

// The arrows point the way that the children are thrown.
table arrows_of(stretch: Stretch) -> Str {
  :straight               => ""
  :bend(:left, :gentle)   => "▶"
  :bend(:left, :sharp)    => "▶ ▶"
  :bend(:left, :hairpin)  => "▶ ▶ ▶"
  :bend(:right, :gentle)  => "◀"
  :bend(:right, :sharp)   => "◀ ◀"
  :bend(:right, :hairpin) => "◀ ◀ ◀"
  :braking                => "▶ ◀"
}

// Where the road crosses one line of pixels, in columns.
data Crossing { stretch: Stretch, center: F64, half_width: F64, is_light: Bool }

// Draws the view from where the car was as this tick began.
pub fn draw(edit frame: Frame, leg: Leg, tick: Size) {
  scenery = scenery_of(leg.route)
  heading = leg.road.stretches[..tick].sum(stretch => turn_of(stretch))
  for row in 0..sky_lines / 2 {
    for column in 0..screen_columns {
      upper = sky_pixel(scenery, heading, column, 2 * row)
      lower = sky_pixel(scenery, heading, column, 2 * row + 1)
      put_pixels(edit frame, column, windshield_top + row, upper, lower)
    }
  }

  for row in 0..ground_lines / 2 {
    far = crossing(leg.road, tick, 2 * row)
    near = crossing(leg.road, tick, 2 * row + 1)
    screen_row = windshield_top + sky_lines / 2 + row
    for column in 0..screen_columns {
      upper = ground_pixel(scenery, far, column)
      put_pixels(edit frame, column, screen_row, upper, ground_pixel(scenery, near, column))
    }

    if far.stretch == near.stretch { draw_arrows(edit frame, screen_row, near) }
  }

  draw_dashboard(edit frame, leg.road, tick)
}

// A cell of one color is left blank, so that a terminal without colors shows outlines.
fn put_pixels(edit frame: Frame, column: Int, row: Int, upper: u8, lower: u8) {
  frame.put(
    column,
    row,
    if upper == lower { " " } else { "▀" },
    ink(:numbered(upper), :numbered(lower)),
  )
}

// How fast the car turns to the right.
fn turn_of(stretch: Stretch) -> Int {
  if stretch is :bend(_, _) { stretch.slide(:right) } else { 0 }
}

// The hills slide by one column for each so much that the car has turned, as `turn_of` counts it.
const heading_per_column = 40.0

// The skyline is a level, with a slow wave on it for the hills and a quick one for their crags. The
// bearing's divisors set the waves' lengths, and the other numbers are heights in pixels, which
// each leg's scenery scales.
fn sky_pixel(scenery: Scenery, heading: Int, column: Int, line: Int) -> u8 {
  bearing = F64(column) + F64(heading) / heading_per_column
  (level, hill, crag) = (1.5, (bearing / 7.0).sin() * 0.7, (bearing / 2.9).sin() * 0.4)
  height = scenery.hill_height * (level + hill + crag)
  if F64(sky_lines - line) <= height { scenery.hills } else { scenery.sky }
}

// Half of the road's width, in columns.
const half_width_at_car = 26.0
const half_width_at_horizon = 3.0

// How long the car takes to pass one stripe of the ground, or one dash.
const stripe_ticks = 8

// Line 0 is at the horizon, and the last line is under the car.
fn crossing(road: Road, tick: Size, line: Int) -> Crossing {
  // This runs from 0 under the car to 1 at the horizon.
  depth = F64(ground_lines - 1 - line) / F64(ground_lines - 1)

  // How far ahead the line is. For perspective, 0.4 of that grows evenly with the depth and 0.6
  // with its square, so that a far line covers more road than a near one.
  ticks = (F64(sight_ticks) * depth * (0.4 + 0.6 * depth)).to_int_clamped(0, sight_ticks)

  // How far the bends on the way will have taken the road to the right.
  var heading = 0, drift = 0
  for ahead in 0..ticks {
    heading += turn_of(road.at(tick + ahead))
    drift += heading
  }

  // A column spans 200 of drift at the car, and 38 more for each tick ahead, where things look
  // smaller.
  drift_per_column = 200.0 + 38.0 * F64(ticks)
  Crossing {
    stretch: road.at(tick + ticks),
    center: F64(screen_columns) / 2.0 + F64(drift) / drift_per_column,
    half_width: half_width_at_car - (half_width_at_car - half_width_at_horizon) * depth,
    is_light: (tick + ticks) / stripe_ticks % 2 == 0,
  }
}

// These are measured from 0 at the road's center to 1 at its edge.
const dash_ends = 0.04
const curb_begins = 0.92

fn ground_pixel(scenery: Scenery, road: Crossing, column: Int) -> u8 {
  across = (F64(column) + 0.5 - road.center).abs() / road.half_width
  if across > 1.0 {
    return scenery.ground[if road.is_light { 1 } else { 0 }]
  }

  if across > curb_begins { return markings }
  if across < dash_ends and road.is_light and road.stretch is :straight { return markings }
  tarmac_of(road.stretch)
}

fn draw_arrows(edit frame: Frame, row: Int, road: Crossing) {
  arrows = arrows_of(road.stretch)
  column = road.center.to_int_clamped(-screen_columns, 2 * screen_columns) - arrows.char_count() / 2
  frame.put(column, row, arrows, bold(paint.white, :numbered(tarmac_of(road.stretch))))
}

// The dashboard gives the road now, and then the next change in sight. Each has when, and then
// what.
data DashboardColumns { when: Int, what: Int }

const now_columns = DashboardColumns { when: 2, what: 8 }
const next_columns = DashboardColumns { when: 44, what: 53 }

fn draw_dashboard(edit frame: Frame, road: Road, tick: Size) {
  now = road.at(tick)
  frame.put(now_columns.when, dashboard_row, "now", ink(paint.gray))
  frame.put(now_columns.what, dashboard_row, label_of(now), bold(text_color(now)))
  for ticks in 1..=sight_ticks {
    next = road.at(tick + ticks)
    if next == now { continue }
    seconds = (F64(ticks) / F64(ticks_per_second)).to_fixed(1)
    frame.put(next_columns.when, dashboard_row, "in {seconds}s", ink(paint.gray))
    frame.put(next_columns.what, dashboard_row, label_of(next), ink(text_color(next)))
    return
  }
}

fn label_of(stretch: Stretch) -> Text { "{describe(stretch)} {arrows_of(stretch)}" }

pub fn describe(stretch: Stretch) -> Text {
  match stretch {
    :straight => "straight"
    :bend(turn, sharpness) => "{sharpness.name} {turn.name}"
    :braking => "braking"
  }
}

fn text_color(stretch: Stretch) -> Color {
  match stretch {
    :straight => paint.white
    :bend(turn, _) => color_of(turn)
    :braking => paint.red
  }
}
