import random

test "a shove is blamed for what the car doesn't explain" {
  expect blame(10, 0, :mirror) == 10
  expect blame(20, 15, :mirror) == 5
  expect blame(30, 30, :mirror) == 0
  expect blame(38, 42, :mirror) == 0
}

test "moving against a bend is blamed for the whole difference" {
  expect blame(2, -15, :mirror) == 17
}

test "keeping still or giving way isn't blamed" (slide: Slide) {
  expect blame(each(0, -1, -80), slide, :mirror) == 0
}

test "the warning isn't yet a look" { expect blame(50, 0, each(Gaze.road, Gaze.lifting)) == 0 }

test "the parent looks often, but mostly watches the road" (route: Route, seed: Int) {
  var rng = random.new(seed)
  gazes = Glances(route, 1000, edit rng).gazes
  expect gazes.size == 1000
  expect 144 <= gazes.count(gaze => gaze is :mirror) <= 560
}
