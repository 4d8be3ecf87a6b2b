fn trained(nature: Nature, outings: [Outing]) -> Bird {
  var bird = Bird { nature }
  for outing in outings { bird = bird.after(Session { outing }) }
  bird
}

test "a steady bird hauls twice and then rests" {
  // 10 lb and 44%, then 9.5 + 10 lb and 24.2 + 44%, then 95% and 55% of those.
  expect trained(:steady, [:haul]) == Bird { nature: :steady, earned: 10_000, tiredness: 44_000 }
  bird = trained(:steady, [:haul, :haul, :rest])
  expect (bird.strength(), bird.tiredness) == (90_525, 37_510)
}

test "a bird gets a fifth of the good of an outing only once it's over half tired" {
  laps = Session { outing: :laps }
  expect Bird { nature: :steady, tiredness: 50_000 }.after(laps).earned == 6000
  expect Bird { nature: :steady, tiredness: 50_001 }.after(laps).earned == 1200
}

test "the weather and a mate's company change a week" {
  bird = Bird { nature: :steady }
  expect bird.after(Session { outing: :haul, weather: :breezy }).earned == 13_000
  expect bird.after(Session { outing: :haul, weather: :rainy }).earned == 6000
  expect bird.after(Session { outing: :haul, weather: :scorching }).tiredness == 66_000
  expect bird.after(Session { outing: :haul, is_with_mate: true }).tiredness == 35_200
}

test "hauling every week makes a bird weaker than hauling with rests does" (nature: Nature) {
  driven = trained(nature, List.filled(12, Outing.haul))
  paced =
    trained(nature, List.filled_by(12, week => if week % 2 == 1 { Outing.haul } else { :rest }))
  expect paced.earned > driven.earned
}

test "birds need different amounts of rest" {
  expect trained(:springy, [:haul, :haul, :rest, :rest]).tiredness < 10 * fine
  expect trained(:veteran, [:haul, :haul, :rest, :rest]).tiredness > 30 * fine
}

test "a halt takes away half as much tiredness as a week of rest, and no strength" {
  birds = Nature.all.map(nature => Bird { nature, earned: 9000, tiredness: spent }.after_halt())
  expect birds.map(bird => Int(bird.tiredness)) == [77_500, 77_500, 67_500, 86_500, 83_500, 72_500]
  expect birds.all(bird => bird.earned == 9000)
}
