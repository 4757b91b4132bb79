// Draws the parent's eyes in the mirror, and what they say.
import extra/tui { Color, Frame }
import ./cabin { Cabin }
import ./paint { bold, ink, name_of, put_centered }
import ./parent { Gaze }
import ./sides { Side }

const top_row = 1
const speech_row = 13
const inner_columns = 20

// The parent's face. A terminal with 16 colors shows it as red, which has to mean a look.
const flushed = Color.numbered(223)

data Look { rim: Color, brows: Str, eyes: Str, caption: Str }

table look_of(gaze: Gaze) -> Look {
  :road    => Look { rim: paint.gray, brows: "", eyes: "‿‿‿    ‿‿‿", caption: "eyes on the road" }
  :lifting => Look { rim: paint.yellow, brows: "___    ‾‾‾", eyes: "(-)    (o)", caption: "hmm...?" }
  :mirror  => Look { rim: paint.red, brows: "▀▀▄    ▄▀▀", eyes: "(●)    (●)", caption: "WATCHING" }
}

const scoldings: [Str] = [
  "I saw that. Back to your side!",
  "that was NOT the bend.",
  "don't make me stop this car.",
  "I have a mirror, you know.",
]

pub fn draw(edit frame: Frame, gaze: Gaze, cabin: Cabin) {
  look = look_of(gaze)
  rim = bold(paint.black, look.rim)
  glass = bold(paint.black, if gaze is :mirror { flushed } else { paint.white })
  for row, line in [look.brows, look.eyes] {
    put_centered(edit frame, top_row + row, " ".repeat(inner_columns + 4), rim)
    put_centered(edit frame, top_row + row, " ".repeat(inner_columns), glass)
    put_centered(edit frame, top_row + row, line, glass)
  }

  put_centered(edit frame, top_row + 2, " ".repeat(inner_columns + 4), rim)
  put_centered(edit frame, top_row + 2, look.caption, rim)

  // The children's eyes are on the seat, so its edges repeat the warning.
  if gaze is not :road {
    for row in speech_row..speech_row + 6 {
      for column in [0, paint.screen_columns - 2] { frame.put(column, row, "!!", rim) }
    }
  }

  if speech(cabin) is some(words) {
    put_centered(edit frame, speech_row, " \"{words}\" ", ink(paint.black, paint.white))
  }
}

fn speech(cabin: Cabin) -> Text? {
  match Side.all.filter(side => cabin.children.of(side).stance is :scolded) {
    [] => none
    [side] => "{name_of(side)}, {scoldings[(cabin.scoldings(side) - 1).floor_mod(scoldings.size)]}"
    else => "Both of you! I will turn this car around."
  }
}
