// Draws the parent's eyes in the mirror, and what they say.
import extra/tui { Color, Frame }
import ./cabin { Cabin }
import ./layout { cushion_row, screen_columns, seat_top, windshield_top }
import ./paint { bold, gray, ink, name_of, put_centered, red, yellow }
import ./parent { Gaze }
import ./sides { Side }

const glass_columns = 20
const rim_columns = glass_columns + 4

// The parent's face. A terminal with 16 colors shows it as red, which has to mean a look.
const flushed = Color.numbered(223)

// How the mirror is drawn.
data Appearance { rim: Color, brows: Str, eyes: Str, caption: Str }

table appearance_of(gaze: Gaze) -> Appearance {
  :road    => Appearance { rim: gray, brows: "", eyes: "‿‿‿    ‿‿‿", caption: "eyes on the road" }
  :lifting => Appearance { rim: yellow, brows: "___    ‾‾‾", eyes: "(-)    (o)", caption: "hmm...?" }
  :mirror  => Appearance { rim: red, brows: "▀▀▄    ▄▀▀", eyes: "(●)    (●)", caption: "WATCHING" }
}

// What the parent says to one child, in turn with each of that child's scoldings.
const sayings: [Str] = [
  "I saw that. Back to your side!",
  "that was NOT the bend.",
  "don't make me stop this car.",
  "I have a mirror, you know.",
]

pub fn draw(edit frame: Frame, gaze: Gaze, cabin: Cabin) {
  appearance = appearance_of(gaze)
  rim = bold(paint.black, appearance.rim)
  glass = bold(paint.black, if gaze is :mirror { flushed } else { paint.white })
  for row, line in [appearance.brows, appearance.eyes] {
    put_centered(edit frame, windshield_top + row, " ".repeat(rim_columns), rim)
    put_centered(edit frame, windshield_top + row, " ".repeat(glass_columns), glass)
    put_centered(edit frame, windshield_top + row, line, glass)
  }

  put_centered(edit frame, windshield_top + 2, " ".repeat(rim_columns), rim)
  put_centered(edit frame, windshield_top + 2, appearance.caption, rim)

  // The children's eyes are on the seat, so its edges repeat the warning.
  if gaze is not :road {
    for row in seat_top..cushion_row {
      for column in [0, screen_columns - 2] { frame.put(column, row, "!!", rim) }
    }
  }

  if speech(cabin) is some(words) {
    put_centered(edit frame, seat_top, " \"{words}\" ", ink(paint.black, paint.white))
  }
}

fn speech(cabin: Cabin) -> Text? {
  match Side.all.filter(side => cabin.children.of(side).stance is :scolded) {
    [] => none
    [side] => "{name_of(side)}, {sayings[(cabin.scoldings(side) - 1).floor_mod(sayings.size)]}"
    else => "Both of you! I will turn this car around."
  }
}
