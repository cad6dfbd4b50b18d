import ./journey { live_for }
import ./pilot { Input }

test "after a sprint, the three lines are drawn to one scale" {
  var walk = Journey()
  live_for(edit walk, 100)
  live_for(edit walk, 1_300, input: Input { throttle: :faster })
  chart = Chart.of(walk)

  // The scale runs from -22.8 s to 17.8, and the lines end at 5.6, 17.8 and 9.9.
  ends = Line.all.map(line => (chart.points(line)[0].1.round(), chart.points(line)[240].1.round()))
  expect ends == [(44.0, 30.0), (44.0, 0.0), (100.0, 19.0)]
}

type Holds = List<(Input, u8)> where it.size <= 8

test "however she walks, each line stays on the chart and never falls" (holds: Holds) {
  var walk = Journey()
  for (input, ticks) in holds { live_for(edit walk, 4 * Int(ticks), input: input) }
  for line in Line.all {
    var last = (0.0, 100.0)
    for point in Chart.of(walk).points(line) {
      expect last.0 <= point.0 and 0.0 <= point.1 <= last.1
      last = point
    }

    expect last.0 == 100.0
  }
}
