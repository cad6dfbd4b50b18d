// Which sights she sees, and as of which beginning. Each arrival of her own begins a sight again,
// and she goes on seeing it as it was until the light of that has reached her.
import ./errands { Errand }
import ./logbook { Logbook }
import ./spacetime { light_covers, million, moment_seen }
import ./town
import ./walker { Walker }

pub data Beginning { errand: Errand, town_time: Int }

// The town time at which an old sight is taken to have begun.
const long_ago = -600 * million

// A sight is old if it stood before she had earned it in this visit. So that's each one in the
// logbook, apart from the `new_sights`, which this visit put there.
pub fn old_sights(book: Logbook, new_sights: Set<Errand>) -> Set<Errand> {
  claim every errand: Errand {
    result.has(errand) == (book.has(:sight(errand)) and not new_sights.has(errand))
  }

  Set.of(Errand.all.filter(errand => book.has(:sight(errand)) and not new_sights.has(errand)))
}

// The town time at which an errand's sight began, as she sees it now. `begun` has every beginning
// of this visit.
pub fn beginning_seen(begun: [Beginning], visitor: Walker, errand: Errand, is_old: Bool) -> Int? {
  // She never sees a beginning before its light has reached her.
  claim if result is some(town_time) {
    beginning = Beginning { errand, town_time }
    (is_old and town_time == long_ago) or (begun.has(beginning) and beginning.has_reached(visitor))
  }

  // She sees the latest whose light has, and until there's one, an old sight goes on as it was.
  claim every beginning in begun {
    if beginning.errand == errand and beginning.has_reached(visitor) {
      result is some(town_time) and town_time >= beginning.town_time
    }
  }

  claim if is_old { result is not none }

  seen = moment_seen(town.point_at(errand.sight()), visitor.eye, visitor.town_time)
  latest = begun
    .filter(beginning => beginning.errand == errand and beginning.town_time <= seen)
    .max_by(beginning => beginning.town_time)
  if latest is some(beginning) { beginning.town_time } else if is_old { long_ago } else { none }
}

spec fn Beginning.has_reached(self, visitor: Walker) -> Bool {
  light_covers(town.point_at(@errand.sight()), visitor.eye, visitor.town_time - @town_time)
}

// When each sight that she can see began, in seconds.
pub fn sights_seen(begun: [Beginning], visitor: Walker, old_ones: Set<Errand>) -> Map<Errand, F64> {
  claim every errand: Errand {
    seen = beginning_seen(begun, visitor, errand, old_ones.has(errand))
    identical(result.get(errand), seen.map(time => F64(time) / F64(million)))
  }

  var sights = Map<Errand, F64>()
  for errand in Errand.all {
    time = beginning_seen(begun, visitor, errand, old_ones.has(errand)) else continue
    sights[errand] = F64(time) / F64(million)
  }

  sights
}
