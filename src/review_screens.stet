// Draws the list of what the parent saw, in the windshield's place.
import extra/tui { Frame }
import ./cards
import ./incident { Incident }
import ./paint { bold, color_of, ink, name_of, put_centered, screen_columns }
import ./review { Review }
import ./road { ticks_per_second }
import ./windshield

const list_top = 3
const rows_in_view = 8

pub fn draw_list(edit frame: Frame, review: Review) {
  put_centered(edit frame, 1, "What the parent saw", bold(paint.white))

  // A long list scrolls to keep the chosen row near its middle.
  count = review.incidents.size + 1
  first = (review.row - rows_in_view / 2).clamp(0, max(count - rows_in_view, 0))
  end = min(first + rows_in_view, count)
  for row in first..end { draw_row(edit frame, list_top + row - first, review, row) }
  if first > 0 {
    frame.put(3, list_top - 1, "↑ {first} more", ink(paint.gray))
  }

  if end < count {
    frame.put(3, list_top + rows_in_view, "↓ {count - end} more", ink(paint.gray))
  }

  if review.incidents.is_empty() {
    frame.put(3, list_top + 1, "The parent saw nothing.", ink(paint.gray))
  }

  cards.draw_prompt(edit frame, "↑↓ or W S choose    Esc or Q back")
}

// The chosen row has a mark, so that it doesn't depend on color.
fn draw_row(edit frame: Frame, screen_row: Int, review: Review, row: Size) {
  (text, color) = if row == 0 {
    (Text("Whole leg"), paint.white)
  } else {
    incident = review.incidents[row - 1]
    (describe(incident), color_of(incident.side))
  }

  if row == review.row {
    frame.put(0, screen_row, " > {text}".pad_end(screen_columns), bold(paint.black, color))
  } else {
    frame.put(3, screen_row, text, ink(color))
  }
}

fn describe(incident: Incident) -> Text {
  figures = incident.figures
  scoldings = if figures.scoldings == 0 {
    Text("no scolding")
  } else {
    figures.scoldings.with_noun("scolding", "scoldings")
  }

  [
    time_of(incident.first_tick).pad_start(6),
    windshield.describe(incident.stretch).pad_end(13),
    "{name_of(incident.side)} {if incident.has_toppled { "toppled" } else { "leaned" }}".pad_end(
      11
    ),
    "moved {figures.moved}".pad_end(10),
    "car {figures.car}".pad_end(8),
    "blame {figures.blame}".pad_end(9),
    scoldings,
  ].join(" ")
}

fn time_of(tick: Size) -> Text { "{paint.in_tenths(tick, ticks_per_second)} s" }
