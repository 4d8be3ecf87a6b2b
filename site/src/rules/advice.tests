import ./fixtures { weeks_of }

test "a gosling's care is asked for until it's too late" {
  var summer = Summer(1, :lodge)
  summer.paint(weeks_of(:horace, 0, 0), :laps)
  summer.paint(weeks_of(:agatha, 0, 0), :nursery)
  for _ in 0..8 { summer.pass_week() }
  expect about_plan(summer)[..3]
    == [:needs_care(:pip, 3), :needs_care(:moss, 4), :needs_care(:wren, 4)]
  summer.pass_week()
  expect about_plan(summer)[..2] == [:needs_care(:pip, 3), :idle(:agatha)]
}

test "more rest is only advised while there's a week to give to it" {
  var summer = Summer(1, :lodge)
  summer.paint(weeks_of(:gertrude, 0, 10), :haul)
  for _ in 0..10 { summer.pass_week() }
  expect about_plan(summer)[..2] == [:starts_tired(:gertrude), :wasted_week(:gertrude, 10)]
  summer.pass_week()
  expect about_plan(summer)[0] == :idle(:agatha)
}
