// A plan of the town, with north at the top. A click on it has the guide walk her there.
import ../rules/errands { Errand }
import ../rules/posters { Poster }
import ../rules/rides
import ../rules/town { Plot }
import ../rules/vector { Vector }
import ../stroll

// The drawing is in meters, with y negated, and takes in the water beyond the quay.
const left = -54.0
const top = -178.0
const width = 114.0
const height = 188.0

fn walk_to_click(event: PointerEvent) {
  stroll.walk_to(
    Vector(left + event.x / event.width * width, -(top + event.y / event.height * height))
  )
}

pub view TownMap() {
  live spot = stroll.outing.walker.spot()
  live degrees = stroll.outing.walker.heading / 1000

  <figure class="map glass" aria-label="Map of the town">
    <svg
      id="map"
      viewBox="{left} {top} {width} {height}"
      role="presentation"
      on.click={walk_to_click(event)}
    >
      <Streets/>
      if stroll.outing.destination() is some(goal) {
        <circle class="destination" cx={goal.x} cy={-goal.y} r="3"/>
      }
      if stroll.outing.run?.next_stop() is some(stop) {
        <circle class="goal" cx={stop.x} cy={-stop.y} r={errands.reach}/>
      }
      <path
        id="you"
        d="M 0 -6 L 4.2 4.5 L 0 2.2 L -4.2 4.5 Z"
        transform="translate({@spot.x.round_to(1)} {(-@spot.y).round_to(1)}) rotate({@degrees})"
      />
    </svg>
    <figcaption>"Pick a spot to walk to"</figcaption>
  </figure>
}

view Streets() {
  <Area plot={town.bounds} class="paving"/>
  <rect class="water" x="52" y={top} width="8" height={height}/>
  for i, block in town.house_blocks key i { <Area plot={block} class="houses"/> }
  <Area plot={town.green} class="green"/>
  <Area plot={town.market} class="market"/>
  <Area plot={town.fountain} class="water"/>
  <Area plot={town.gate} class="gate"/>
  <circle class="wheel" cx={rides.hub.x} cy={3.0 - rides.hub.y} r="5"/>
  for errand in Errand.all {
    <circle class="giver" cx={errand.start().x} cy={-errand.start().y} r="3.2">
      <title>"Errand"</title>
    </circle>
  }
  for poster in Poster.all {
    <rect class="poster" x={poster.x - 4.0} y={-poster.y - 1.5} width="8" height="3">
      <title>"Poster"</title>
    </rect>
  }
}

view Area(plot: Plot, ...rect) {
  <rect
    x={plot.west}
    y={-plot.north}
    width={plot.east - plot.west}
    height={plot.north - plot.south}
    rx="1.5"
    ...
  />
}
