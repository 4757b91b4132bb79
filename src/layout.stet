// Where the parts of the screen go. A place that only one module needs is named in that module.
import ./sides { Side }

// The game is drawn at this size, in the middle of the terminal.
pub const screen_columns = 80
pub const screen_rows = 24

// The rows, from the top. A card or the list takes the windshield's place, and has its prompt where
// the dashboard was.
pub const header_row = 0
pub const windshield_top = 1
pub const dashboard_row = 12
pub const seat_top = 13
pub const cushion_row = 19  // The seat's back has the rows from `seat_top` until this one.
pub const gauges_top = 20
pub const keys_row = 23

// Where a child's gauges begin, and under them their keys, or their figures in a replay.
pub fn column_of(child: Side) -> Int {
  if child is :left { 2 } else { 44 }
}
