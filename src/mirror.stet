// Draws the parent's eyes in the mirror, and what they say.
import extra/tui { Color, Frame }
import ./cabin { Cabin }
import ./layout { cushion_row, screen_columns, seat_top, windshield_top }
import ./paint { bold, ink, name_of, put_centered }
import ./parent { Gaze }
import ./sides { Side }

const glass_columns = 20
const rim_columns = glass_columns + 4

// The parent's face. A terminal with 16 colors shows it as red, which has to mean a look.
const flushed = Color.numbered(223)

data Look { rim: Color, brows: Str, eyes: Str, caption: Str }

table look_of(gaze: Gaze) -> Look {
  :road    => Look { rim: paint.gray, brows: "", eyes: "‿‿‿    ‿‿‿", caption: "eyes on the road" }
  :lifting => Look { rim: paint.yellow, brows: "___    ‾‾‾", eyes: "(-)    (o)", caption: "hmm...?" }
  :mirror  => Look { rim: paint.red, brows: "▀▀▄    ▄▀▀", eyes: "(●)    (●)", caption: "WATCHING" }
}

const scoldings: [Str] = [
  "I saw that. Back to your side!",
  "that was NOT the bend.",
  "don't make me stop this car.",
  "I have a mirror, you know.",
]

pub fn draw(edit frame: Frame, gaze: Gaze, cabin: Cabin) {
  look = look_of(gaze)
  rim = bold(paint.black, look.rim)
  glass = bold(paint.black, if gaze is :mirror { flushed } else { paint.white })
  for row, line in [look.brows, look.eyes] {
    put_centered(edit frame, windshield_top + row, " ".repeat(rim_columns), rim)
    put_centered(edit frame, windshield_top + row, " ".repeat(glass_columns), glass)
    put_centered(edit frame, windshield_top + row, line, glass)
  }

  put_centered(edit frame, windshield_top + 2, " ".repeat(rim_columns), rim)
  put_centered(edit frame, windshield_top + 2, look.caption, rim)

  // The children's eyes are on the seat, so its edges repeat the warning.
  if gaze is not :road {
    for row in seat_top..cushion_row {
      for column in [0, screen_columns - 2] { frame.put(column, row, "!!", rim) }
    }
  }

  if speech(cabin) is some(words) {
    put_centered(edit frame, seat_top, " \"{words}\" ", ink(paint.black, paint.white))
  }
}

fn speech(cabin: Cabin) -> Text? {
  match Side.all.filter(side => cabin.children.of(side).stance is :scolded) {
    [] => none
    [side] => "{name_of(side)}, {scoldings[(cabin.scoldings(side) - 1).floor_mod(scoldings.size)]}"
    else => "Both of you! I will turn this car around."
  }
}
