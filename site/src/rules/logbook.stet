// What she has caught, read and seen. It's saved from one visit to the next.
import json { Json }
import ./effects { Effect }
import ./errands { Errand }
import ./eye { Pose }
import ./posters { Poster }

pub type Find = effect(Effect) | poster(Poster) | sight(Errand)

// The pose is enough to paint again what she saw.
pub data Entry { find: Find, pose: Pose } where 0 <= pose.town_time < 1 << 52

pub type Logbook { pub readonly entries: List<Entry> = [] }
  // Nothing is entered twice, so the count of entries is the count of finds.
  // allow(slow-guard): there are only 22 finds, so the test stops by the 23rd entry.
  claim every later in 0..@entries.size {
    every earlier in 0..later { @entries[earlier].find != @entries[later].find }
  }

pub Logbook is Json

pub const capacity = Effect.all.size + Poster.all.size + Errand.all.size

pub fn Logbook.new() -> Logbook { Logbook {} }

pub fn Logbook.entry(self, find: Find) -> Entry? {
  @entries.first_where(entry => entry.find == find)
}

pub fn Logbook.has(self, find: Find) -> Bool { @entries.any(entry => entry.find == find) }

// The first entry for a find is the one that's kept.
pub fn Logbook.add(edit self, entry: Entry) {
  claim if old @has(entry.find) {
    identical(self, old self)
  } else {
    @entries == old @entries + [entry]
  }

  if not @has(entry.find) { @entries.push(entry) }
}

// The first effect that she has yet to catch.
pub fn Logbook.next_effect(self) -> Effect? {
  Effect.all.first_where(effect => not @has(:effect(effect)))
}

test "a logbook reads back as it was saved" (entries: List<Entry>) {
  var logbook = Logbook()
  for entry in entries { logbook.add(entry) }
  expect logbook.entries.size <= capacity and entries.all(entry => logbook.has(entry.find))
  expect json.try_decode<Logbook>(json.encode(logbook)) == logbook
}
