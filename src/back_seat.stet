// Draws the two children on their seat, and their gauges.
import colors { ColorSupport }
import extra/tui { Color, Frame }
import ./cabin { Cabin }
import ./child { Stance, max_puff }
import ./layout { cushion_row, gauges_top, screen_columns, seat_top }
import ./paint { bold, color_of, ink, name_of, put_bar, upholstery }
import ./parent { patience }
import ./seat { Seat, strip_count, strip_width }
import ./sides { Side }

// The seat's top row is left clear, for what the parent says.
const head_top = seat_top + 1
const body_top = head_top + 3

const strip_columns = 3
const own_seat_columns = (screen_columns - strip_count * strip_columns) / 2
const body_columns = 11

const cushion = Color.numbered(240)
const empty_strip = Color.numbered(243)
const skin_tone = Color.numbered(222)
const auburn = Color.numbered(130)
const brown = Color.numbered(94)

// With only 16 colors, a skin tone turns into the red of a look or the yellow of Ada's body or
// hair.
fn skin_in(palette: ColorSupport) -> Color {
  if palette is :ansi16 { :white } else { skin_tone }
}

// A pose is drawn for the left child, and flipped for the right. `tilt` moves the head toward the
// sibling.
data Pose { tilt: Int, eyes: Str, mouth: Str, body: [Str; 2] }

table pose_of(stance: Stance) -> Pose {
  :sitting    => Pose { tilt: 0, eyes: " o o ", mouth: "  ‿  ", body: [" ▄███████▄ ", " █ █████ █ "] }
  :leaning    => Pose { tilt: 2, eyes: "  ¬ ¬", mouth: "   ‿ ", body: ["   ▄██████▄", " ▄██████▀▀▀"] }
  :bracing    => Pose { tilt: 0, eyes: " > < ", mouth: " === ", body: ["▄▄▄█████▄▄▄", "█  █████  █"] }
  :retreating => Pose { tilt: -2, eyes: "^ ^  ", mouth: " o   ", body: ["███████▄   ", " ▀██████   "] }
  :toppling   => Pose { tilt: 4, eyes: " O O ", mouth: "  O  ", body: ["     ▄▄████", "▀▄▄█████▀▀█"] }
  :winded     => Pose { tilt: 0, eyes: " - - ", mouth: "  O  ", body: ["  ▄▄███▄▄  ", "▄█▀█████▀█▄"] }
  :scolded    => Pose { tilt: -1, eyes: " ; ; ", mouth: "  ~  ", body: ["  ▄█████▄  ", "  ▀█████▀  "] }
}

pub fn draw(edit frame: Frame, cabin: Cabin, palette: ColorSupport) {
  paint.fill_rows(edit frame, seat_top, cushion_row - seat_top, upholstery)
  draw_seams(edit frame)
  draw_strips(edit frame, cabin.seat)
  for side in Side.all {
    pose = pose_of(cabin.children.of(side).stance)
    draw_child(edit frame, side, cabin.seat.reach.of(side), pose, skin_in(palette))
  }
}

fn draw_seams(edit frame: Frame) {
  for row in head_top..cushion_row {
    for column in [own_seat_columns - 1, screen_columns - own_seat_columns] {
      frame.put(column, row, "┊", ink(paint.gray, upholstery))
    }
  }
}

// A held strip has its holder's initial, so that it doesn't depend on color.
fn draw_strips(edit frame: Frame, seat: Seat) {
  paint.fill_rows(edit frame, cushion_row, 1, cushion)
  for strip in 0..strip_count {
    column = own_seat_columns + strip * strip_columns
    frame.put(column, cushion_row, " · ", ink(paint.white, empty_strip))
    for side in Side.all {
      if seat.holds(side, strip) {
        frame.put(column, cushion_row, " {name_of(side)[..1]} ", ink(paint.black, color_of(side)))
      }
    }
  }
}

// The child's elbow is at their reach.
fn draw_child(edit frame: Frame, side: Side, reach: Size, pose: Pose, skin: Color) {
  elbow = own_seat_columns + reach * strip_columns / strip_width
  column = if side is :left { elbow - body_columns } else { screen_columns - elbow }
  for row, line in pose.body {
    frame.put(column, body_top + row, facing(side, line), ink(color_of(side), upholstery))
  }

  head = column + 2 + if side is :left { pose.tilt } else { -pose.tilt }
  hair = ink(if side is :left { auburn } else { brown }, upholstery)
  hairstyle = if side is :left {
    ["▄█████▄", "█     █", "▀     ▀"]
  } else {
    ["▗▙█▙█▙▖", "▐     ▌", ""]
  }

  for row, line in hairstyle { frame.put(head, head_top + row, line, hair) }
  frame.put(head + 1, head_top + 1, facing(side, pose.eyes), bold(paint.black, skin))
  frame.put(head + 1, head_top + 2, facing(side, pose.mouth), bold(paint.black, skin))
}

fn facing(side: Side, line: Str) -> Text {
  if side is :left { return line }
  var flipped = ""
  for _, char in reverse line.char_list() { flipped.push_char(mirror_image(char)) }
  flipped
}

table mirror_image(char: Char) -> Char {
  '<'  => '>'
  '>'  => '<'
  '¬'  => '⌐'
  else => char
}

const bar_cells = 10

// The gauges are three rows, and each has a name and a reading, and then another name and a count.
pub fn draw_gauges(edit frame: Frame, side: Side, cabin: Cabin, treats: Size) {
  child = cabin.children.of(side)
  name_column = layout.column_of(side)
  reading_column = name_column + 6
  (stance_row, puff_row, blame_row) = (gauges_top, gauges_top + 1, gauges_top + 2)

  frame.put(name_column, stance_row, name_of(side), bold(color_of(side)))
  if child.is_off_balance() {
    frame.put(reading_column, stance_row, "OFF BALANCE", bold(paint.black, paint.yellow))
  } else {
    frame.put(reading_column, stance_row, child.stance.name, ink(paint.white))
  }

  frame.put(name_column, puff_row, "puff", ink(paint.gray))
  put_bar(edit frame, reading_column, puff_row, bar_cells, (child.puff, max_puff), paint.green)

  frame.put(name_column, blame_row, "blame", ink(paint.gray))
  toward_scolding = (cabin.blame.of(side) % patience, patience)
  put_bar(edit frame, reading_column, blame_row, bar_cells, toward_scolding, paint.red)

  territory = cabin.territory.of(side).with_commas()
  put_count(edit frame, side, stance_row, "treats", "{treats}", paint.yellow)
  put_count(edit frame, side, puff_row, "territory", territory, color_of(side))
  put_count(edit frame, side, blame_row, "scoldings", "{cabin.scoldings(side)}", paint.red)
}

fn put_count(edit frame: Frame, side: Side, row: Int, name: Str, count: Str, color: Color) {
  name_column = layout.column_of(side) + 18
  count_column = name_column + 10
  frame.put(name_column, row, name, ink(paint.gray))
  frame.put(count_column, row, count, ink(color))
}
