import ./errands { Outcome }
import ./pilot { Throttle }
import ./walker { top_pace }

pub fn pass(edit outing: Outing, seconds: Int, input: Input = Input {}) {
  for _ in 0..seconds * 250 { outing.tick(input) }
}

pub fn at_doorstep(errand: Errand, take from: Outing = Outing()) -> Outing {
  var outing = from
  outing.walk_to(errand.doorstep(), ending: :face(errand.start()))
  pass(edit outing, 25)
  outing
}

pub fn offer_to(outing: Outing, errand: Errand) -> Offer {
  Offer.find(errand, outing.walker) else panic("{errand.name} wasn't offered")
}

test "a demonstration goes exactly as its rehearsal did" {
  for errand in Errand.all {
    var outing = at_doorstep(errand)
    expect outing.destination() is none
    expect outing.eye().forward.dot((errand.start() - outing.walker.spot()).unit()) > 0.999
    offer = offer_to(outing, errand)
    outing.accept(offer, true)
    pass(edit outing, 25)
    expect outing.run == offer.rehearsal() and outing.walker.pace == 0
    expect outing.sights_begun.is_empty()
  }
}

test "an offer is no good once she has moved on, even by a tick" {
  var outing = at_doorstep(:moonflower)
  offer = offer_to(outing, :moonflower)
  outing.tick(Input {})
  outing.accept(offer, false)
  expect outing.run is none
}

test "taking over from a demonstration ends it, so it can't do the hard part for her" {
  var outing = at_doorstep(:moonflower)
  outing.accept(offer_to(outing, :moonflower), true)
  pass(edit outing, 5)
  match each(0..3) {
    0 => outing.tick(Input { throttle: :faster })
    1 => outing.set_pace(top_pace)
    else => outing.walk_to(Vector(0.0, 160.0))
  }

  pass(edit outing, 5)
  expect outing.run is none
}

test "giving up a demonstration stops her, and earns nothing" {
  var outing = at_doorstep(:moonflower)
  outing.accept(offer_to(outing, :moonflower), true)
  pass(edit outing, 5)
  outing.drop_errand()
  pass(edit outing, 5)
  expect outing.run is none and outing.walker.pace == 0 and outing.sights_begun.is_empty()
}

test "the map's guide keeps to 92% of light speed, as each offer says" {
  var outing = Outing(), fastest = 0.0
  outing.walk_to(Vector(0.0, 160.0))
  while outing.destination() is not none {
    outing.tick(Input {})
    fastest = max(fastest, outing.eye().velocity.length())
  }

  expect (100.0 * fastest).round() == 92.0
}

test "looking back turns her view, and not her path" {
  var outing = Outing()
  outing.turn_head()
  pass(edit outing, 2, input: Input { throttle: :faster })
  expect outing.eye().forward.y.is_near(-1.0, 1e-9) and outing.walker.spot().y > 28.0
}

// Takes an errand where she stands, and steers it by hand until the run is over.
pub fn run_herself(edit outing: Outing, errand: Errand) {
  outing.accept(offer_to(outing, errand), false)
  for stop in errand.stops() {
    guide = Guide(stop, top_pace, :pass)
    while outing.run?.next_stop() == stop {
      controls = guide.controls(outing.walker)
      outing.set_pace(controls.pace)
      outing.tick(Input { turn: controls.turn })
    }
  }
}

test "an errand that she runs herself opens its sight, and she's turned to see it" {
  for errand in Errand.all {
    var outing = at_doorstep(errand)
    run_herself(edit outing, errand)
    pass(edit outing, 15)
    expect outing.sights_begun.map(begun => begun.errand) == [errand]
    expect outing.destination() is none
    expect outing.eye().forward.dot((errand.sight().on_ground() - outing.walker.spot()).unit())
      > 0.999
  }
}

test "once a wall has stopped her, turning doesn't send her off again" {
  var outing = Outing()
  outing.set_pace(top_pace)
  pass(edit outing, 15)
  pass(edit outing, 2, input: Input { turn: 360 })
  expect outing.pace == 0 and outing.walker.spot().y > 172.0 and outing.walker.heading == 180_000
}

// One thing that she might do. `hurry` steers for the next stop with her own hands.
type Deed =
  | ask(is_demonstration: Bool)
  | beat
  | hold(Input, ticks: u8)
  | hurry(seconds: u8)
  | wait(seconds: u8)
  | slide(Pace)
  | pick(x: i8, y: u8)
  | turn_head
  | give_up
  | come_back

type Deeds = List<Deed> where it.size <= 8

// The errand as README.md tells it, kept with a stopwatch and a tape measure.
data Referee {
  stops_left: List<Vector> = [],
  watch_left: Int = 0,
  town_left: Int = 0,
  is_watching: Bool = false,
  outcome: Outcome? = none,
  arrivals: List<Int> = [],
  stopwatch: Int = 0,
  times: List<Int> = [],
}

fn Referee.begin(edit self, errand: Errand, seconds: Int, is_watching: Bool) {
  self = Referee {
    stops_left: errand.stops(),
    watch_left: seconds * 1_000_000,
    town_left: errand.town_deadline * 1_000_000,
    is_watching,
    outcome: :under_way,
    arrivals: @arrivals,
    times: @times,
  }
}

fn Referee.interrupt(edit self) {
  if @is_watching and @outcome == :under_way { @outcome = none }
}

fn Referee.tick(edit self, edit outing: Outing, input: Input) {
  if input != Input {} { @interrupt() }
  before = outing.walker.town_time
  outing.tick(input)
  if @outcome != :under_way { return }
  @stopwatch += 4_000
  @watch_left -= 4_000
  @town_left -= outing.walker.town_time - before
  if @watch_left < 0 {
    @outcome = :late_by_watch
  } else if @town_left < 0 {
    @outcome = :late_in_town
  } else if (outing.walker.spot() - @stops_left[0]).length() <= 6.5 {
    _ = @stops_left.remove(0)
    if @stops_left.is_empty() { @outcome = :arrived }
    if @stops_left.is_empty() and not @is_watching {
      @arrivals.push(outing.walker.town_time)
      @times.push(@stopwatch)
    }
  }
}

fn Referee.follow(edit self, edit outing: Outing, errand: Errand, deed: Deed) {
  match deed {
    :ask(is_demonstration) => if Offer.find(errand, outing.walker) is some(offer) {
      outing.accept(offer, is_demonstration)
      @begin(errand, errand.watch_deadline, is_demonstration)
    }
    :beat => {
      offer = Offer.find(errand, outing.walker) else return
      best = @times.min() else return
      var seconds = 0
      while (seconds + 1) * 1_000_000 < best { seconds += 1 }
      harder = offer.to_beat(best)
      expect (harder is not none) == (offer.route.size <= seconds * 250)
      outing.accept(harder else return, false)
      @begin(errand, seconds, false)
    }
    :hold(input, ticks) => for _ in 0..ticks { @tick(edit outing, input) }
    :hurry(seconds) => if @stops_left.first() is some(stop) {
      guide = Guide(copy stop, top_pace, :pass)
      for _ in 0..250 * min(Int(seconds), 12) {
        controls = guide.controls(outing.walker)
        throttle = if controls.pace > outing.walker.pace { Throttle.faster } else { :slower }
        @tick(edit outing, Input { throttle, turn: controls.turn })
      }
    }
    :wait(seconds) => for _ in 0..250 * min(Int(seconds), 24) { @tick(edit outing, Input {}) }
    :slide(pace) => {
      outing.set_pace(pace)
      @interrupt()
    }
    :pick(x, y) => {
      outing.walk_to(Vector(F64(x), F64(y)))
      @interrupt()
    }
    :turn_head => outing.turn_head()
    :give_up => {
      outing.drop_errand()
      @outcome = none
    }
    :come_back => {
      outing.walk_to(errand.doorstep(), ending: :face(errand.start()))
      @interrupt()
      while outing.destination() is not none { @tick(edit outing, Input {}) }
    }
  }
}

fn Referee.check(self, outing: Outing, errand: Errand) {
  expect outing.run?.outcome == @outcome
  expect outing.sights_begun == @arrivals.map(town_time => Beginning { errand, town_time })
  is_new_best = @outcome == :arrived
    and not @is_watching
    and @times.size > 1
    and @times[..@times.size - 1].all(earlier => @stopwatch < earlier)
  expect outing.is_new_best() == is_new_best
  for other in Errand.all {
    expect outing.bests.get(other) == if other == errand { @times.min() } else { none }
  }
}

test "whatever she does on an errand, it ends as a referee says" (
  errand: Errand,
  is_demonstration: Bool,
  deeds: Deeds,
) {
  set_time_limit(120s)
  var outing = at_doorstep(errand), referee = Referee {}
  for deed in [Deed.ask(is_demonstration)][..] + deeds + [Deed.hurry(12)] {
    referee.follow(edit outing, errand, deed)
    referee.check(outing, errand)
  }
}

test "a first arrival or a tie isn't a new best, and a tick less is" {
  var outing = Outing(), times = List<Int>(), news = List<Bool>()
  for standing in [2, 2, 3, 1, 1] {
    // The way north from here is the same to the tick each time, once she has faced up the street.
    outing.walk_to(Vector(0.0, 36.0))
    pass(edit outing, 20)
    outing.walk_to(Vector(0.0, 54.0))
    pass(edit outing, 5)
    outing.accept(offer_to(outing, :moonflower), false)
    outing.set_pace(0)
    for _ in 0..standing { outing.tick(Input {}) }
    while outing.is_on_errand() { outing.tick(Input { throttle: :faster }) }
    times.push(outing.run?.watch_taken() else panic("the run was dropped"))
    news.push(outing.is_new_best())
  }

  expect times.map(time => time - times[0]) == [0, 0, 4_000, -4_000, -4_000]
  expect news == [false, false, false, true, false]
}

type Button = take_it | show_me | beat_it

// She comes back, presses a button, stands for twice some ticks and then does her best.
type Try { button: Button, standing: u8 }
type Tries = List<Try> where it.size <= 4

test "however often she runs an errand, her best is as a referee says" (
  errand: Errand,
  tries: Tries,
) {
  set_time_limit(120s)
  var outing = Outing(), referee = Referee {}
  for one in tries {
    pressing = if one.button == :beat_it { Deed.beat } else { :ask(one.button == :show_me) }
    going = if one.button == :show_me { Deed.wait(13) } else { :hurry(12) }
    standing = Deed.hold(Input {}, one.standing)
    for deed in [Deed.come_back, pressing, standing, standing, going, going] {
      referee.follow(edit outing, errand, deed)
      referee.check(outing, errand)
    }
  }
}
