pub fn live_for(edit journey: Journey, ticks: Int, input: Input = Input {}) {
  for _ in 0..ticks { journey.tick(input, Set()) }
}

fn watch_shown(journey: Journey) -> Int { journey.shown(Set()).walker.watch }

test "the timeline is the whole visit until that's 120 seconds long, and then the last 120" {
  set_time_limit(120s)
  var journey = Journey()
  for (ticks, start) in [(0, 0), (1, 0), (29_999, 0), (1, 4_000), (2_499, 10_000_000)] {
    live_for(edit journey, ticks)
    journey.pause()
    journey.pick(Int.max_value())
    expect watch_shown(journey) == start
    journey.pick(-1)
    expect watch_shown(journey) == journey.outing.walker.watch
    journey.walk_on()
  }
}

test "a replay has the sights that she saw then, whatever another tab has done since" {
  var journey = Journey()
  earned = Set.of([Errand.ice])
  for old_sights in [Set<Errand>(), earned] { journey.tick(Input {}, old_sights) }
  journey.pause()
  journey.pick(2)
  expect journey.shown(earned).sights.is_empty()
  journey.pick(1)
  expect journey.shown(Set()).sights.keys() == [:ice]
}

type Deed =
  | hold(Input, ticks: u8)
  | slide(Pace)
  | use_map(x: i8, y: u8)
  | turn_head
  | ask(is_demonstration: Bool)
  | give_up
  | pause
  | pick(i16)
  | walk_on

type Deeds = List<Deed> where it.size <= 16

// An outing that hears of nothing that's done in a pause, and a whole copy of it for each tick.
data Model { now: Outing = Outing(), film: List<Outing> = [], is_paused: Bool = false }

fn Model.follow(edit self, deed: Deed) {
  if deed is :pause | :walk_on { @is_paused = deed == :pause }
  if @is_paused { return }
  match deed {
    :hold(input, ticks) => for _ in 0..ticks {
      @film.push(@now)
      @now.tick(input)
    }
    :slide(pace) => @now.set_pace(pace)
    :use_map(x, y) => @now.walk_to(Vector(F64(x), F64(y)))
    :turn_head => @now.turn_head()
    :ask(is_demonstration) => if Offer.find(:moonflower, @now.walker) is some(offer) {
      @now.accept(offer, is_demonstration)
    }
    :give_up => @now.drop_errand()
    :pause | :pick(_) | :walk_on => {}
  }
}

fn follow(edit journey: Journey, deed: Deed) {
  match deed {
    :hold(input, ticks) => live_for(edit journey, ticks, input: input)
    :slide(pace) => journey.set_pace(pace)
    :use_map(x, y) => journey.walk_to(Vector(F64(x), F64(y)))
    :turn_head => journey.turn_head()
    :ask(is_demonstration) => if Offer.find(:moonflower, journey.outing.walker) is some(offer) {
      journey.accept(offer, is_demonstration)
    }
    :give_up => journey.drop_errand()
    :pause => journey.pause()
    :pick(ticks_ago) => journey.pick(ticks_ago)
    :walk_on => journey.walk_on()
  }
}

test "whatever she does in and out of pauses, she walks and replays as a plain film has it" (
  deeds: Deeds,
) {
  set_time_limit(120s)
  var journey = Journey(), model = Model {}
  to_florist = [Deed.use_map(0, 53)][..] + List.filled(5, Deed.hold(Input {}, 250))
  for deed in to_florist + deeds {
    follow(edit journey, deed)
    model.follow(deed)
    expect journey.outing == model.now and journey.is_paused() == model.is_paused
  }

  journey.pause()
  expect journey.ticks_kept() == model.film.size
  for i, was in model.film + [model.now] {
    journey.pick(model.film.size - i)
    shown = journey.shown(Set())
    expect shown.walker == was.walker and shown.pose == was.eye().pose
    expect shown.pace == was.pace and shown.is_looking_back == was.is_looking_back
    expect shown.run == was.run and shown.is_demonstration == was.is_demonstration
    expect shown.destination == was.destination() and shown.is_new_best == was.is_new_best()
  }
}

test "four seconds of slow play are one on her watch, however short the frames" {
  frame = each(1_000, 6_250, 16_000, 250_000)
  var journey = Journey()
  live_for(edit journey, 500)
  journey.pause()
  journey.pick(500)
  journey.set_playing(true)
  for _ in 0..4_000_000 / frame { journey.play(frame) }
  expect watch_shown(journey) == 1_000_000 and journey.is_playing()
}
