// Shows why the clocks differ, over the timeline's span.
import ../rules/chart { Chart, Line }
import ../rules/dial { Dial }
import ../stroll

pub view ClockChart() {
  // The span can't change while she's paused, so the lines are worked out just once.
  var plot = Chart.of(stroll.journey)
  live visitor = stroll.shown.walker
  live cursor = @plot.place(:watch, @visitor).0.round_to(2)

  <section id="chart" class="panel glass" aria-label="Chart of the clocks">
    <div class="plot">
      <svg viewBox="0 0 100 100" preserveAspectRatio="none" aria-hidden="true">
        <line id="cursor" x1={@cursor} x2={@cursor} y1="0" y2="100"/>
        // Her watch's dashes go on top, so that town time shows between them while she stands.
        for line in Line.all.reversed() {
          (x, y) = @plot.place(line, @visitor)
          <Trace plot={@plot} line={line}/>
          <path class="dot {line.name}" d="M {x.round_to(2)} {y.round_to(2)} h 0"/>
        }
      </svg>
      <small class="latest">{Dial(@plot.latest).to_the_tenth()}</small>
      <small class="earliest">{Dial(@plot.earliest).to_the_tenth()}</small>
    </div>
    <ul>
      for line in Line.all {
        <li class={line.name}>
          <span>{line.label}</span>
          <b>{Dial(line.reading(@visitor)).to_the_tenth()}</b>
        </li>
      }
    </ul>
    <p>"Your watch's lag is real and lasts, while the tower's is only its light's travel time."</p>
  </section>
}

view Trace(plot: Chart, line: Line) {
  live points = plot.points(line).map(((x, y)) => "{x.round_to(2)},{y.round_to(2)}").join(" ")

  <polyline class={line.name} points={@points}/>
}
