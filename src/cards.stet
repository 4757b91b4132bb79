// Draws the four cards that take the windshield's place: the title, a pause's help, the question
// whether to quit, and a stop's accounts.
import extra/tui { Frame }
import ./layout
import ./paint { bold, color_of, ink, name_of, put_centered }
import ./rest_stop { Account, treats_per_scolding, winner_bonus }
import ./road { Route }
import ./sides { Side }
import ./trip { Trip }

// A row of upholstery is left between a prompt and the children's heads.
pub fn draw_prompt(edit frame: Frame, words: Str) {
  put_centered(edit frame, layout.dashboard_row, " {words} ", bold(paint.black, paint.green))
}

const lessons: [(Str, Str)] = [
  ("LEAN", "on a bend of your color, or as the car brakes. That adds force,"),
  ("", "and the mirror only notices what the car can't explain."),
  ("", "Two arrows or more excuse a whole lean, and one only half."),
  ("BRACE", "to stop a shove dead. Like leaning, it uses up your puff."),
  ("RETREAT", "from a brace, and a sibling who's off balance topples in view."),
  ("SIT", "to get your puff back. A move lasts until you choose another."),
]

fn draw_lessons(edit frame: Frame) {
  for row, (move, lesson) in lessons {
    frame.put(3, 3 + row, move, bold(paint.yellow))
    frame.put(12, 3 + row, lesson, ink(paint.white))
  }

  prizes = "Each rest stop pays a treat for each strip you held on average, and {winner_bonus} more"
  frame.put(3, 10, prizes, ink(paint.gray))
  penalty =
    "for holding the most. A scolding docks {treats_per_scolding}. Most treats at Grandma's wins."
  frame.put(3, 11, penalty, ink(paint.gray))
}

pub fn draw_title(edit frame: Frame) {
  put_centered(edit frame, 1, "T H E   B A C K   S E A T   B O R D E R", bold(paint.white))
  draw_lessons(edit frame)
  put_centered(edit frame, 15, "You're Ada, on the left.", ink(color_of(:left), paint.upholstery))
  put_centered(edit frame, 16, "Who plays Ben?", ink(color_of(:right), paint.upholstery))
  choices = "1 dozy computer    2 sly computer    3 ruthless computer    4 a friend"
  put_centered(edit frame, 20, choices, bold(color_of(:right)))
  put_centered(edit frame, 21, "Q quit", ink(paint.gray))
}

pub fn draw_pause(edit frame: Frame) {
  put_centered(edit frame, 1, "PAUSED", bold(paint.white))
  draw_lessons(edit frame)
  draw_prompt(edit frame, "Enter resume    M menu    Q quit")
}

pub fn draw_quit_question(edit frame: Frame) {
  put_centered(edit frame, 5, "Quit this trip?", bold(paint.white))
  put_centered(edit frame, 7, "It won't be saved.", ink(paint.gray))
  draw_prompt(edit frame, "Y quit    N or Esc back")
}

table stop_after(route: Route) -> Str {
  :orchard => "REST STOP: THE FARM STAND"
  :gorge   => "REST STOP: THE LAST GAS FOR 50 MILES"
  :pass    => "WE'RE HERE: GRANDMA'S HOUSE"
}

pub fn draw_rest_stop(edit frame: Frame, trip: Trip) {
  accounts = trip.stop else panic("the car isn't at a stop")
  put_centered(edit frame, 1, stop_after(trip.leg.route), bold(paint.white))
  for side in Side.all {
    column = if side is :left { 6 } else { 46 }
    frame.put(column, 2, name_of(side), bold(color_of(side)))
    draw_account(edit frame, column, accounts.of(side), trip.leg.tick)
  }

  if trip.next_route() is some(route) {
    draw_prompt(
      edit frame,
      "Press Enter to drive on to {route.title}, or R for what the parent saw",
    )
  } else {
    draw_verdict(edit frame, trip.leader())
    draw_prompt(edit frame, "Enter rematch    R what the parent saw    M menu    Q quit")
  }
}

fn draw_account(edit frame: Frame, column: Int, account: Account, ticks: Size) {
  lines = [
    ("treats so far", "{account.brought}", paint.gray),
    ("territory {account.territory.with_commas()}", "", paint.gray),
    (
      "{paint.in_tenths(account.territory, ticks)} strips on average",
      "+{account.earned}",
      paint.white,
    ),
    (
      "holding the most",
      "+{account.bonus}",
      if account.bonus > 0 { paint.white } else { paint.gray },
    ),
    (
      account.scoldings.with_noun("scolding", "scoldings"),
      "-{account.docked}",
      if account.docked > 0 { paint.red } else { paint.gray },
    ),
    ("treats", "{account.kept}", paint.yellow),
  ]
  for row, (label, amount, color) in lines {
    frame.put(column, 3 + row, label.pad_end(24) + amount.pad_start(4), ink(color))
  }

  // The treats themselves, in rows as wide as the account.
  for treat in 0..account.kept {
    frame.put(
      column + treat % 28,
      9 + treat / 28,
      "●",
      ink(:numbered(candy_colors[treat % candy_colors.size])),
    )
  }
}

const candy_colors: [u8] = [211, 226, 120, 177, 209]

fn draw_verdict(edit frame: Frame, winner: Side?) {
  if winner is some(side) {
    put_centered(
      edit frame,
      11,
      " {name_of(side)} rules the back seat! ",
      bold(paint.black, color_of(side)),
    )
  } else {
    put_centered(edit frame, 11, " A tie. You'll have to share. ", bold(paint.black, paint.white))
  }
}
