// A plan of the town, with north at the top. A click on it has the guide walk her there.
import icons { Icon }
import widgets/dialog
import ../rules/errands { Errand }
import ../rules/posters { Poster }
import ../rules/rides
import ../rules/town { Plot }
import ../rules/vector { Vector }
import ../stroll

// The drawing is in meters, with y negated, and takes in the water beyond the quay.
const left = -54.0
const top = -178.0
const width = 114.0
const height = 188.0

fn walk_to_click(event: PointerEvent) {
  // A click gives its pixel's top left corner, which can be most of a meter from its middle.
  (across, down) = ((event.x + 0.5) / event.width, (event.y + 0.5) / event.height)
  stroll.walk_to(Vector(left + across * width, -(top + down * height)))
}

// On a phone it's too small for its names and its key, so it has a button for `MapSheet` instead.
pub view TownMap() {
  <figure class="map glass" aria-label="Map of the town">
    <Plan id="map" arrow_id="you" on.click={walk_to_click(event)}/>
    <Key/>
    if not stroll.is_paused { <figcaption>"Pick a spot to walk to"</figcaption> }
    <button class="small" on.click={stroll.open(:map)}>"Key"</button>
  </figure>
}

pub view MapSheet() {
  <dialog.Dialog class="map-sheet" aria-label="Map and key" on.close={stroll.close()}>
    <Plan/>
    <button class="ghost icon" aria-label="Close the map" on.click={stroll.close()}>
      <Icon name={icons.x}/>
    </button>
    <Key/>
  </dialog.Dialog>
}

view Plan(arrow_id: HtmlName? = none, ...svg) {
  live spot = stroll.shown.walker.spot()
  live degrees = stroll.shown.walker.heading / 1000

  <svg viewBox="{left} {top} {width} {height}" role="presentation" ...>
    <Streets/>
    <Names/>
    if stroll.shown.destination is some(goal) {
      <circle class="destination" cx={goal.x} cy={-goal.y} r="3"/>
    }
    if stroll.shown.run?.next_stop() is some(stop) {
      <circle class="goal" cx={stop.x} cy={-stop.y} r={errands.reach}/>
    }
    <path
      id={arrow_id}
      class="you"
      d="M 0 -6 L 4.2 4.5 L 0 2.2 L -4.2 4.5 Z"
      transform="translate({@spot.x.round_to(1)} {(-@spot.y).round_to(1)}) rotate({@degrees})"
    />
  </svg>
}

// `x` and `y` are the middle of the words, which run north if they're `is_turned`.
data Name { words: Text, x: Int, y: Int, is_turned: Bool = false, is_person: Bool = false }

const names = [
  Name { words: "North End", x: 0, y: 168 },
  Name { words: "South End", x: 0, y: 0 },
  Name { words: "High Street", x: -11, y: 27, is_turned: true },
  Name { words: "West Lane", x: -44, y: 34, is_turned: true },
  Name { words: "Quay", x: 44, y: 84, is_turned: true },
  Name { words: "Tram", x: 55, y: 104, is_turned: true },
  Name { words: "Water", x: 55, y: 64, is_turned: true },
  Name { words: "Gate Tower", x: 0, y: 120 },
  Name { words: "Square", x: 22, y: 108 },
  Name { words: "Big wheel", x: -24, y: 107 },
  Name { words: "Lanterns", x: 0, y: 84, is_turned: true },
  Name { words: "Fountain", x: 22, y: 92 },
  Name { words: "Market", x: 22, y: 72 },
  Name { words: "Bakery", x: 20, y: 33 },
  Name { words: "Florist", x: 20, y: 59, is_person: true },
  Name { words: "Ice carver", x: 24, y: 12, is_person: true },
  Name { words: "Firework maker", x: -13, y: 150, is_person: true },
  Name { words: "Your twin", x: -23, y: 75, is_person: true },
]

view Names() {
  <g class="names">
    for name in names key name.words {
      <text
        class.person={name.is_person}
        transform="translate({name.x} {-name.y}) rotate({if name.is_turned { -90 } else { 0 }})"
      >
        {name.words}
      </text>
    }
  </g>
}

view Key() {
  <ul class="key" aria-label="Key to the map">
    <li class="for-you">"You"</li>
    <li class="for-giver">"Errand"</li>
    <li class="for-poster">"Poster"</li>
    <li class="for-goal">"Next stop"</li>
    <li class="for-houses">"Houses"</li>
    <li class="for-destination">"Your pick"</li>
  </ul>
}

view Streets() {
  <Area plot={town.bounds} class="paving"/>
  <rect class="water" x="52" y={top} width="8" height={height}/>
  for i, block in town.house_blocks key i { <Area plot={block} class="houses"/> }
  <Area plot={town.green} class="green"/>
  <Area plot={town.market} class="market"/>
  <Area plot={town.fountain} class="water"/>
  <Area plot={town.gate} class="gate"/>
  <circle class="wheel" cx={rides.hub.x} cy={3.0 - rides.hub.y} r="5"/>
  for errand in Errand.all {
    <circle class="giver" cx={errand.start().x} cy={-errand.start().y} r="3.2">
      <title>"Errand"</title>
    </circle>
  }
  for poster in Poster.all {
    <rect class="poster" x={poster.x - 4.0} y={-poster.y - 1.5} width="8" height="3">
      <title>"Poster"</title>
    </rect>
  }
}

view Area(plot: Plot, ...rect) {
  <rect
    x={plot.west}
    y={-plot.north}
    width={plot.east - plot.west}
    height={plot.north - plot.south}
    rx="1.5"
    ...
  />
}
