// What the townspeople say.
import ../rules/errands { Errand }

// `on_watch` and `in_town` say what happens when each deadline passes.
pub data Story {
  title: Text,
  giver: Text,
  plea: Text,
  on_watch: Text,
  in_town: Text,
  stops: List<Text>,
  ending: Text,
}

pub fn story_of(errand: Errand) -> Story {
  match errand {
    :moonflower => Story {
      title: "The moonflower",
      giver: "the florist",
      plea: "This bud is about to open, and it has to be in the ground first. Run it straight up the High Street and through the gate, would you?",
      on_watch: "the bud opens in your hand",
      in_town: "the gardener goes home",
      stops: ["the North End"],
      ending: "It's planted just in time. Watch it grow!",
    }
    :ice => Story {
      title: "The key of ice",
      giver: "the ice carver",
      plea: "I've carved a key for the dry fountain. Go up the Quay, and bear left into the market. And don't hold it so tight!",
      on_watch: "the key melts",
      in_town: "the water is shut off",
      stops: ["the fountain"],
      ending: "The key turns, and the fountain plays.",
    }
    :taper => Story {
      title: "The last taper",
      giver: "the firework maker",
      plea: "The rockets are on the Quay, and my only taper is lit. Go down this lane, turn left after the houses, and cut across the square.",
      on_watch: "the taper burns out",
      in_town: "the tide soaks the fuses",
      stops: ["the Quay"],
      ending: "The fuse catches. Look over the water: the light is on its way.",
    }
    :twin => Story {
      title: "The twin's wager",
      giver: "your twin",
      plea: "I'll wait here while you run to the south end of the High Street and back. Come home enough younger than me, and I'll launch my balloon.",
      on_watch: "you've aged too much",
      in_town: "your twin tires of waiting",
      stops: ["the South End", "your twin"],
      ending: "She's the older twin now, and up goes the balloon.",
    }
  }
}

test "each stop has a name" {
  for errand in Errand.all { expect story_of(errand).stops.size == errand.stops().size }
}
