// Draws the list of what the parent saw, in the windshield's place, and the marks on a replay.
import extra/tui { Frame }
import ./cards
import ./incident { Incident }
import ./layout { column_of, keys_row, screen_columns, windshield_top }
import ./paint { bold, color_of, ink, name_of, put_centered }
import ./past { Figures }
import ./replay { Replay }
import ./review { Review }
import ./road { ticks_per_second }
import ./sides { Pair, Side }
import ./windshield

const list_top = 3
const rows_in_view = 8

pub fn draw_list(edit frame: Frame, review: Review) {
  put_centered(edit frame, 1, "What the parent saw", bold(paint.white))

  // A long list scrolls to keep the chosen row near its middle.
  count = review.incidents.size + 1
  first = (review.row - rows_in_view / 2).clamp(0, max(count - rows_in_view, 0))
  end = min(first + rows_in_view, count)
  for row in first..end { draw_row(edit frame, list_top + row - first, review, row) }
  if first > 0 {
    frame.put(3, list_top - 1, "↑ {first} more", ink(paint.gray))
  }

  if end < count {
    frame.put(3, list_top + rows_in_view, "↓ {count - end} more", ink(paint.gray))
  }

  if review.incidents.is_empty() {
    frame.put(3, list_top + 1, "The parent saw nothing.", ink(paint.gray))
  }

  cards.draw_prompt(edit frame, "↑↓ or W S choose    Enter replay    Esc or Q back")
}

// The chosen row has a mark, so that it doesn't depend on color.
fn draw_row(edit frame: Frame, screen_row: Int, review: Review, row: Size) {
  (text, color) = if row == 0 {
    (Text("Whole leg"), paint.white)
  } else {
    incident = review.incidents[row - 1]
    (describe(incident), color_of(incident.side))
  }

  if row == review.row {
    frame.put(0, screen_row, " > {text}".pad_end(screen_columns), bold(paint.black, color))
  } else {
    frame.put(3, screen_row, text, ink(color))
  }
}

fn describe(incident: Incident) -> Text {
  figures = incident.figures
  deed = if incident.has_toppled { "toppled" } else { "leaned" }
  scoldings = if figures.scoldings == 0 {
    Text("no scolding")
  } else {
    figures.scoldings.with_noun("scolding", "scoldings")
  }

  [
    time_of(incident.first_tick).pad_start(6),
    windshield.describe(incident.stretch).pad_end(13),
    "{name_of(incident.side)} {deed}".pad_end(11),
    "moved {figures.moved}".pad_end(10),
    "car {figures.car}".pad_end(8),
    "blame {figures.blame}".pad_end(9),
    scoldings,
  ].join(" ")
}

const corner_columns = 22

// The marks go in the corners of the sky, and in place of the children's keys, so that they hide
// nothing that the game is played by.
pub fn mark_replay(edit frame: Frame, replay: Replay, figures: Pair<Figures>) {
  pace = if replay.is_held {
    "held"
  } else if replay.slowdown == 1 {
    "full speed"
  } else {
    "1/{replay.slowdown} speed"
  }

  status = [Text("REPLAY"), "{time_of(replay.frame)}, frame {replay.frame}", pace]
  for line, words in status {
    style = if line == 0 { bold(paint.black, paint.green) } else { ink(paint.white) }
    frame.put(0, windshield_top + line, "  {words}".pad_end(corner_columns), style)
  }

  keys = ["Space    {what_space_does(replay)}", "←→, A D  step", "Esc, Q   back"]
  for line, words in keys {
    frame.put(
      screen_columns - corner_columns,
      windshield_top + line,
      "  {words}".pad_end(corner_columns),
      ink(paint.white),
    )
  }

  for side in Side.all {
    Figures { moved, car, blame, .. } = figures.of(side)
    words = "moved {moved}, car {car}, blame {blame}"
    frame.put(column_of(side), keys_row, words, bold(color_of(side)))
  }
}

fn what_space_does(replay: Replay) -> Str {
  if not replay.is_held { "hold" } else if replay.frame == replay.last { "again" } else { "resume" }
}

fn time_of(tick: Size) -> Text { "{paint.in_tenths(tick, ticks_per_second)} s" }
