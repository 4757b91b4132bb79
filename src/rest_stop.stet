// The reckoning at a rest stop, where territory turns into treats and blame takes them away.
import ./cabin { Cabin }
import ./sides { Side }

pub const winner_bonus = 2
pub const treats_per_scolding = 2

// One child's account for one leg. All but the first two fields are in treats.
pub data Account {
  territory: Size,
  scoldings: Size,
  brought: Size,
  earned: Size,
  bonus: Size,
  docked: Size,
  kept: Size,
}

// Settles a leg of so many ticks, for a child who arrived with `brought` treats.
pub fn settle(cabin: Cabin, side: Side, ticks: Size, brought: Size) -> Account {
  require ticks > 0

  claim result.territory == cabin.territory.of(side) and result.brought == brought
  claim result.scoldings == cabin.blame.of(side) / 100

  // A treat for each strip that was held on average, to the nearest strip.
  claim -ticks < 2 * (result.earned * ticks - cabin.territory.of(side)) <= ticks
  claim result.bonus
    == if cabin.territory.of(side) > cabin.territory.of(side.other()) { 2 } else { 0 }

  // Only the child's own blame is docked, and never more than they have.
  claim result.docked == min(cabin.blame.of(side) / 100 * 2, brought + result.earned + result.bonus)
  claim result.kept == brought + result.earned + result.bonus - result.docked

  // A child who was never blamed doesn't leave with less than they brought.
  claim if cabin.blame.of(side) == 0 { result.kept >= brought }

  territory = cabin.territory.of(side)
  scoldings = cabin.scoldings(side)
  earned = (2 * territory + ticks) / (2 * ticks)
  bonus = if territory > cabin.territory.of(side.other()) { winner_bonus } else { 0 }
  due = brought + earned + bonus
  docked = min(scoldings * treats_per_scolding, due)
  Account { territory, scoldings, brought, earned, bonus, docked, kept: due - docked }
}
