// The colors that the screen's parts share, and small helpers for drawing. A color that only one
// module needs is named there.
import extra/tui { Color, Frame, Style }
import ./sides { Side }

pub const black = Color.numbered(233)
pub const upholstery = Color.numbered(237)
pub const gray = Color.numbered(245)
pub const white = Color.numbered(255)
pub const red = Color.numbered(203)
pub const yellow = Color.numbered(226)
pub const green = Color.numbered(114)

const orange = Color.numbered(214)
const blue = Color.numbered(45)
const empty_bar = Color.numbered(240)

pub fn name_of(child: Side) -> Str {
  if child is :left { "Ada" } else { "Ben" }
}

pub fn color_of(child: Side) -> Color {
  if child is :left { orange } else { blue }
}

pub fn ink(color: Color, background: Color = black) -> Style { Style { color, background } }

pub fn bold(color: Color, background: Color = black) -> Style {
  Style { color, background, bold: true }
}

pub fn fill_rows(edit frame: Frame, top: Int, count: Int, color: Color) {
  for row in top..top + count {
    frame.put(0, row, " ".repeat(frame.columns), ink(white, color))
  }
}

pub fn put_centered(edit frame: Frame, row: Int, text: Str, style: Style) {
  frame.put((frame.columns - text.char_count()) / 2, row, text, style)
}

// A fraction, rounded down to a tenth.
pub fn in_tenths(amount: Size, divisor: Size) -> Text {
  require divisor > 0

  "{amount / divisor}.{amount * 10 / divisor % 10}"
}

// How many of a bar's cells are filled.
fn filled_cells(amount: Size, whole: Size, width: Size) -> Size {
  require amount <= whole and whole > 0 and width >= 2

  // A bar is empty only for nothing, and full only for the whole.
  claim (result == 0) == (amount == 0)
  claim (result == width) == (amount == whole) and result <= width

  if amount == whole { width } else { min((amount * width).ceil_div(whole), width - 1) }
}

// Draws a bar of `width` cells.
pub fn put_bar(
  edit frame: Frame,
  column: Int,
  row: Int,
  width: Size,
  share: (Size, Size),
  color: Color,
) {
  (amount, whole) = share
  filled = filled_cells(amount, whole, width)
  frame.put(column, row, "─".repeat(width), ink(empty_bar))
  frame.put(column, row, "■".repeat(filled), ink(color))
}
