import random

fn road_of(route: Route, seed: Int) -> Road {
  var rng = random.new(seed)
  Road(route, edit rng)
}

test "a left bend throws the left child toward the middle, and the right child away" {
  expect Stretch.bend(:left, :sharp).slide(:left) == 30
  expect Stretch.bend(:left, :sharp).slide(:right) == -30
}

test "each kind of bend throws both children equally hard" {
  for (sharpness, slide) in [
    (Sharpness.gentle, 15),
    (Sharpness.sharp, 30),
    (Sharpness.hairpin, 42),
  ] {
    for turn in Side.all {
      bend = Stretch.bend(turn, sharpness)
      expect bend.slide(turn) == slide and bend.slide(turn.other()) == -slide
    }
  }
}

test "braking throws both toward the middle, and a straight neither" {
  expect Stretch.braking.slide(each(Side.all)) == 30
  expect Stretch.straight.slide(each(Side.all)) == 0
}

test "every leg bends as long and as hard to the left as to the right" (route: Route, seed: Int) {
  stretches = road_of(route, seed).stretches
  for sharpness in Sharpness.all {
    expect stretches.count(stretch => stretch == :bend(:left, sharpness))
      == stretches.count(stretch => stretch == :bend(:right, sharpness))
  }
}

test "a leg opens straight, and has its route's bends and brakings" (route: Route, seed: Int) {
  stretches = road_of(route, seed).stretches
  expect stretches[..60].all(stretch => stretch is :straight)

  var features = copy stretches
  features.dedup()
  expect features.count(feature => feature is :bend(:left, :gentle)) == route.gentle
  expect features.count(feature => feature is :bend(:left, :sharp)) == route.sharp
  expect features.count(feature => feature is :bend(:left, :hairpin)) == route.hairpins
  expect features.count(feature => feature is :braking) == route.brakings
}

// The first bend is the best one, since the seat is empty. The limits are four standard deviations.
test "either child is as likely to get the first bend" {
  route = each(Route.all)
  lefts = List
    .filled_by(400, seed => road_of(route, seed).at(60))
    .count(first => first is :bend(:left, _))
  expect 160 <= lefts <= 240
}

test "a seed repeats its road, and another seed gives another" {
  expect road_of(:gorge, 1) == road_of(:gorge, 1)
  expect road_of(:gorge, 1) != road_of(:gorge, 2)
}
