// Her outing, the last two minutes of it, and the pause in which she can go back over those.
import ./errands { Errand }
import ./guide { Ending }
import ./offers { Offer }
import ./outing { Outing }
import ./pilot { Input }
import ./snapshot { Snapshot }
import ./spacetime { million, tick }
import ./vector { Vector }
import ./walker { Pace, Walker, is_one_step }

const most_ticks_kept = 120 * million / tick

// At quarter speed, a tick takes this many of the reader's microseconds.
const slow_tick = 4 * tick

// What she's looking at in a pause.
pub data Study {
  // This is 0 at the present.
  ticks_ago: Size = 0,
  is_standing: Bool = false,
  is_playing: Bool = false,
  // The microseconds that have been played, and haven't yet made up a whole slow tick.
  spare_time: Size = 0,
}

pub type Journey {
  pub readonly outing: Outing = Outing(),
  pub readonly study: Study? = none,
  // How things stood as each tick began, oldest first.
  past: Deque<Snapshot> = Deque(),
}
  // Studying changes nothing.
  claim every pub method {
    if old @is_paused() or @is_paused() { identical(@outing, old @outing) }
  }
  // Her best never gets worse.
  claim every pub method {
    every errand, best in old @outing.bests {
      @outing.bests.get(errand) is some(now) and now <= best
    }
  }
  // Only a tick changes what she has lived.
  claim every pub method except [tick] {
    identical(@past, old @past) and @outing.walker == old @outing.walker
  }
  // That's the last 120 seconds of her watch, or the whole visit, in order and without a gap.
  claim @past.size * tick == min(@outing.walker.watch, 120 * million)
  claim every i in 0..@past.size {
    @past[i].walker.watch == @outing.walker.watch - (@past.size - i) * tick
  }
  claim if @study is some(study) { study.ticks_ago <= @past.size }
  // The switch for standing here holds as she changes moments.
  claim every pub method except [pause, walk_on, set_standing] {
    @is_standing() == old @is_standing()
  }

pub fn Journey.new() -> Journey {
  claim result.ticks_kept() == 0 and not result.is_paused() and result.outing.bests.is_empty()

  Journey {}
}

pub fn Journey.is_paused(self) -> Bool { @study is not none }
pub fn Journey.is_playing(self) -> Bool { @study?.is_playing == true }
pub fn Journey.is_standing(self) -> Bool { @study?.is_standing == true }
pub fn Journey.ticks_kept(self) -> Size { @past.size }
pub fn Journey.ticks_ago(self) -> Size { @study?.ticks_ago else 0 }

pub fn Journey.pause(edit self) {
  claim @is_paused() and @ticks_ago() == 0 and not @is_playing() and not @is_standing()

  @study = Study {}
}

pub fn Journey.walk_on(edit self) { @study = none }

// Picks a moment of the timeline, stopping at its ends.
pub fn Journey.pick(edit self, ticks_ago: Int) {
  claim @is_paused() == old @is_paused() and not @is_playing()
  claim if @is_paused() { @ticks_ago() == max(0, min(ticks_ago, @ticks_kept())) }

  study = @study else return
  @study = Study { ..study, ticks_ago: ticks_ago.clamp(0, @past.size) }
  @set_playing(false)
}

pub fn Journey.set_standing(edit self, is_standing: Bool) {
  if edit @study is some(study) { study.is_standing = is_standing }
}

// There's nothing to play from the present.
pub fn Journey.set_playing(edit self, is_playing: Bool) {
  study = @study else return
  @study = Study { ..study, is_playing: is_playing and study.ticks_ago > 0, spare_time: 0 }
}

// Plays on for `time` of the reader's microseconds.
pub fn Journey.play(edit self, time: Size) {
  // It only goes forward, and she stays paused.
  claim @ticks_ago() <= old @ticks_ago() and @is_paused() == old @is_paused()
  claim if not old @is_playing() { identical(self, old self) }

  study = @study else return
  if not study.is_playing { return }
  played = study.spare_time + time
  ticks_ago = max(study.ticks_ago - played / slow_tick, 0)
  @study = Study { ..study, ticks_ago, is_playing: ticks_ago > 0, spare_time: played % slow_tick }
}

// The moment that the page shows.
pub fn Journey.shown(self, old_sights: Set<Errand>) -> Snapshot {
  claim result.walker.watch == @outing.walker.watch - @ticks_ago() * tick
  claim if @ticks_ago() == 0 {
    identical(result, Snapshot.of(@outing, old_sights))
  } else {
    any i in 0..@past.size { identical(result, @past[i]) }
  }

  ago = @ticks_ago()
  if ago == 0 { Snapshot.of(@outing, old_sights) } else { @past[@past.size - ago] }
}

pub fn Journey.walker_at(self, ticks_ago: Size) -> Walker {
  require ticks_ago <= @ticks_kept()
  claim result.watch == @outing.walker.watch - ticks_ago * tick

  if ticks_ago == 0 { @outing.walker } else { @past[@past.size - ticks_ago].walker }
}

pub fn Journey.tick(edit self, input: Input, old_sights: Set<Errand>) {
  claim if old @is_paused() {
    identical(self, old self)
  } else {
    is_one_step(old @outing.walker, @outing.walker)
  }

  // The moment that she leaves is kept just as it was, and so are those before it.
  claim if not old @is_paused() {
    dropped = old @past.size + 1 - @past.size
    identical(@past[@past.size - 1], Snapshot.of(old @outing, old_sights))
      and every i in 0..@past.size - 1 { identical(@past[i], (old @past)[i + dropped]) }
  }

  if @is_paused() { return }
  keep(edit @past, Snapshot.of(@outing, old_sights))
  @outing.tick(input)
}

fn keep(edit past: Deque<Snapshot>, take latest: Snapshot) {
  claim past.size
    == if old past.size == most_ticks_kept { most_ticks_kept } else { old past.size + 1 }
  claim identical(past[past.size - 1], latest)
  claim every i in 0..past.size - 1 {
    identical(past[i], (old past)[i + old past.size + 1 - past.size])
  }

  if past.size == most_ticks_kept { past.pop_front() }
  past.push_back(latest)
}

pub fn Journey.set_pace(edit self, pace: Pace) {
  if not @is_paused() { @outing.set_pace(pace) }
}

pub fn Journey.turn_head(edit self) {
  if not @is_paused() { @outing.turn_head() }
}

pub fn Journey.walk_to(edit self, spot: Vector, ending: Ending = :stop) {
  if not @is_paused() { @outing.walk_to(spot, ending: ending) }
}

pub fn Journey.accept(edit self, offer: Offer, is_demonstration: Bool) {
  // Her run is judged by the deadline that was offered.
  claim if not @is_paused() and offer.start == @outing.walker {
    @outing.run is some(run)
      and run.errand == offer.errand
      and run.watch_deadline == offer.watch_deadline
  }

  if not @is_paused() { @outing.accept(offer, is_demonstration) }
}

pub fn Journey.drop_errand(edit self) {
  if not @is_paused() { @outing.drop_errand() }
}
