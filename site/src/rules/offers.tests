import ./guide { lead }
import ./town
import ./vector { Vector }

pub fn beside_giver(errand: Errand) -> Walker {
  var visitor = Walker()
  _ = lead(edit visitor, errand.start())
  visitor
}

test "every errand is offered to someone who stands by its giver, whichever way she faces" {
  set_time_limit(120s)
  errand = each(Errand.moonflower, Errand.ice, Errand.taper, Errand.twin)
  var visitor = Walker()
  bearing = each(0.0, 1.6, 3.1, 4.7)
  _ = lead(edit visitor, town.nearest_clearing(errand.start() + Vector.toward(bearing) * 4.5))
  for _ in 0..each(0, 120, 240) { visitor.step(Controls { turn: 1000 }) }
  offer = Offer.find(errand, visitor) else panic("{errand.name} wasn't offered")

  // This walks the route again without the judge.
  for controls in offer.route { visitor.step(controls) }
  expect visitor.watch - offer.start.watch <= errand.watch_deadline * million
  expect visitor.town_time - offer.start.town_time <= errand.town_deadline * million
  expect errand.stops().last() is some(goal) and (visitor.spot() - goal).length() <= 6.5
}

type Wandering = List<walker.Move> where it.size <= 4

test "an errand is offered to anyone who has come to rest in earshot, even against a wall" (
  errand: Errand,
  facing: u8,
  moves: Wandering,
) {
  set_time_limit(120s)
  var visitor = Walker()
  _ = lead(edit visitor, errand.doorstep())
  for _ in 0..facing { visitor.step(Controls { turn: 1000 }) }
  for move in moves {
    for _ in 0..2 * Int(move.ticks) { visitor.step(move.controls) }
    while visitor.pace > 0 { visitor.step(Controls {}) }
    expect (Offer.find(errand, visitor) is not none) == is_at(visitor, errand.start())
  }
}

test "an errand isn't offered away from its giver" {
  expect Offer.find(:moonflower, Walker()) is none
}

test "an errand isn't offered to someone who's tearing past in the wrong direction" {
  var visitor = Walker()
  _ = lead(edit visitor, Vector(0.0, 150.0))
  south = Guide(Vector(0.0, 0.0), top_pace, :pass)
  while not is_at(visitor, Errand.moonflower.start()) { visitor.step(south.controls(visitor)) }
  expect Offer.find(:moonflower, visitor) is none
}

test "the deadline that beats her best is offered just when the checked route meets it" {
  var visitor = Walker()
  _ = lead(edit visitor, Errand.moonflower.doorstep())
  offer = Offer.find(:moonflower, visitor) else panic("it wasn't offered")
  expect 6 * million < offer.rehearsal().watch_taken() < 7 * million
  for (best, seconds) in [(11_000_000, 10), (9_004_000, 9), (9_000_000, 8), (7_004_000, 7)] {
    expect offer.to_beat(best)?.watch_deadline == seconds
  }

  for best in [7_000_000, 6_600_000, 4_000] { expect offer.to_beat(best) is none }
}

test "a running start gets her a deadline that no route meets from rest" {
  var visitor = Walker()
  while not is_at(visitor, Errand.moonflower.start()) { visitor.step(Controls { pace: top_pace }) }
  offer = Offer.find(:moonflower, visitor) else panic("it wasn't offered")
  expect offer.to_beat(6_600_000)?.watch_deadline == 6
}

test "no errand can be done without her watch falling behind" {
  for errand in Errand.all {
    goal = errand.stops()[0]
    meters = (goal - errand.start()).length() - 2.0 * errands.reach
    legs = F64(errand.stops().size)
    expect legs * meters > 4.0 * F64(errand.watch_deadline)
  }
}
