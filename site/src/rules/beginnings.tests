import ./errands { Outcome }
import ./eye { Pose }
import ./logbook { Entry }
import ./outing { Outing, at_doorstep, offer_to, pass, run_herself }
import ./pilot { Input }

test "a sight in the logbook is old, unless this visit put it there" {
  var book = Logbook()
  for errand in [Errand.ice, :twin] {
    book.add(Entry { find: :sight(errand), pose: Pose.of(Walker()) })
  }

  // Another tab has erased the taper since she earned it.
  expect old_sights(book, Set.of([Errand.twin, :taper])).keys() == [:ice]
}

pub fn seen_on(outing: Outing, errand: Errand, is_old: Bool) -> Int? {
  beginning_seen(outing.sights_begun, outing.walker, errand, is_old)
}

// Goes on for 15 s from her arrival. She has to see `before` until its light has had time to come,
// by a tape measure, and the new beginning from then on. Returns how long that took in town.
fn watch_it_begin(edit outing: Outing, errand: Errand, is_old: Bool, before: Int?) -> F64 {
  arrival = outing.walker.town_time
  var delay = 0.0
  for _ in 0..15 * 250 {
    since = F64(outing.walker.town_time - arrival) / 1e6
    has_come = 4.0 * since >= (errand.sight() - outing.eye().position).length()
    expect seen_on(outing, errand, is_old) == if has_come { some(arrival) } else { before }
    if not has_come { delay = since }
    outing.tick(Input {})
  }

  delay
}

test "each arrival begins a sight again, and until its light comes she sees it as it was" {
  set_time_limit(120s)
  is_old = each(false, true)
  for errand in Errand.all {
    var outing = Outing(), before = if is_old { some(long_ago) } else { none }
    for _ in 0..3 {
      outing = at_doorstep(errand, from: outing)
      run_herself(edit outing, errand)
      arrival = outing.walker.town_time
      expect 1.0 < watch_it_begin(edit outing, errand, is_old, before) < 15.0
      before = arrival
    }

    // A demonstration and a lost run leave it alone, and no other sight has begun.
    for is_demonstration in [true, false] {
      outing = at_doorstep(errand, from: outing)
      outing.accept(offer_to(outing, errand), is_demonstration)
      pass(edit outing, 35)
      expect outing.run?.outcome == if is_demonstration { Outcome.arrived } else { :late_by_watch }
      expect seen_on(outing, errand, is_old) == before
    }

    expect sights_seen(outing.sights_begun, outing.walker, Set()).keys() == [errand]
  }
}

test "old fireworks go on for about seven and a half seconds after she has earned them again" {
  var outing = at_doorstep(:taper)
  run_herself(edit outing, :taper)
  expect watch_it_begin(edit outing, :taper, true, long_ago).is_near(7.5, 0.1)
  expect (Errand.taper.sight() - outing.eye().position).length().round() == 30.0
}
