pub fn pass(edit outing: Outing, seconds: Int, input: Input = Input {}) {
  for _ in 0..seconds * 250 { outing.tick(input) }
}

pub fn at_doorstep(errand: Errand) -> Outing {
  var outing = Outing()
  outing.walk_to(errand.doorstep(), ending: :face(errand.start()))
  pass(edit outing, 25)
  outing
}

fn offer_to(outing: Outing, errand: Errand) -> Offer {
  Offer.find(errand, outing.walker) else panic("{errand.name} wasn't offered")
}

test "a demonstration goes exactly as its rehearsal did" {
  for errand in Errand.all {
    var outing = at_doorstep(errand)
    expect outing.destination() is none
    expect outing.eye().forward.dot((errand.start() - outing.walker.spot()).unit()) > 0.999
    offer = offer_to(outing, errand)
    outing.accept(offer, true)
    pass(edit outing, 25)
    expect outing.run == offer.rehearsal() and outing.walker.pace == 0
    expect outing.sights_begun.is_empty()
  }
}

test "an offer is no good once she has moved on, even by a tick" {
  var outing = at_doorstep(:moonflower)
  offer = offer_to(outing, :moonflower)
  outing.tick(Input {})
  outing.accept(offer, false)
  expect outing.run is none
}

test "taking over from a demonstration ends it, so it can't do the hard part for her" {
  var outing = at_doorstep(:moonflower)
  outing.accept(offer_to(outing, :moonflower), true)
  pass(edit outing, 5)
  match each(0..3) {
    0 => outing.tick(Input { throttle: :faster })
    1 => outing.set_pace(top_pace)
    else => outing.walk_to(Vector(0.0, 160.0))
  }

  pass(edit outing, 5)
  expect outing.run is none
}

test "giving up a demonstration stops her, and earns nothing" {
  var outing = at_doorstep(:moonflower)
  outing.accept(offer_to(outing, :moonflower), true)
  pass(edit outing, 5)
  outing.drop_errand()
  pass(edit outing, 5)
  expect outing.run is none and outing.walker.pace == 0 and outing.sights_begun.is_empty()
}

test "looking back turns her view, and not her path" {
  var outing = Outing()
  outing.turn_head()
  pass(edit outing, 2, input: Input { throttle: :faster })
  expect outing.eye().forward.y.is_near(-1.0, 1e-9) and outing.walker.spot().y > 28.0
}

test "an errand that she runs herself opens its sight, and she's turned to see it" {
  for errand in Errand.all {
    var outing = at_doorstep(errand)
    outing.accept(offer_to(outing, errand), false)
    for stop in errand.stops() {
      guide = Guide(stop, top_pace, :pass)
      while outing.run?.next_stop() == stop {
        controls = guide.controls(outing.walker)
        outing.set_pace(controls.pace)
        outing.tick(Input { turn: controls.turn })
      }
    }

    pass(edit outing, 15)
    expect outing.sights_begun.keys() == [errand] and outing.destination() is none
    expect outing.eye().forward.dot((errand.sight().on_ground() - outing.walker.spot()).unit())
      > 0.999
  }
}

test "once a wall has stopped her, turning doesn't send her off again" {
  var outing = Outing()
  outing.set_pace(top_pace)
  pass(edit outing, 15)
  pass(edit outing, 2, input: Input { turn: 360 })
  expect outing.pace == 0 and outing.walker.spot().y > 172.0 and outing.walker.heading == 180_000
}
