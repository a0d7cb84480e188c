// The rule of the game: how a howl spreads through a yard.
import ./ear { Dog, Ear, all_dogs }
import ./trial { Trial }

// The beat on which each dog starts, or none if it never does. The siren is beat 0, and a dog that
// has started keeps howling until the end.
pub data Chorus { entries: List<Size?> }

pub fn Chorus.has_started(self, dog: Dog, beat: Int) -> Bool {
  @entries.get(dog) is some(some(entry)) and entry <= beat
}

pub fn Chorus.voices_on(self, beat: Int) -> List<Dog> {
  claim every dog: Dog { result.has(dog) == @has_started(dog, beat) }

  all_dogs(@entries.size).filter(dog => @has_started(dog, beat))
}

pub fn Chorus.joining_on(self, beat: Int) -> List<Dog> {
  claim every dog: Dog {
    result.has(dog) == (dog < @entries.size and @entries[dog] is some(at) and at == beat)
  }

  @voices_on(beat).filter(dog => not @has_started(dog, beat - 1))
}

// The chorus as someone knows it who has only listened as far as this beat.
pub fn Chorus.until(self, beat: Int) -> Chorus {
  claim result.entries.size == @entries.size
  claim every dog, entry in @entries {
    result.entries[dog] == if entry is some(at) and at > beat { none } else { entry }
  }

  Chorus {
    entries: @entries.map(entry => if entry is some(at) and at <= beat { entry } else { none }),
  }
}

pub fn Chorus.voice_count(self) -> Size { @entries.count(entry => entry is not none) }

pub fn Chorus.is_full(self) -> Bool { @entries.all(entry => entry is not none) }

pub fn Chorus.last_beat(self) -> Size {
  claim every entry in @entries { (entry else 0) <= result }
  claim result == 0 or @entries.has(some(result))

  @entries.filter_map(entry => entry).max() else 0
}

// Whether enough of the ear's friends have started by this beat.
pub fn Chorus.persuades(self, ear: Ear, beat: Int) -> Bool {
  claim result == (friends_heard(ear, @entries, beat) >= ear.threshold)

  ear.friends.count(friend => @has_started(friend, beat)) >= ear.threshold
}

// The rule as the brief states it. It's kept apart from the code above, so that a slip there can't
// change it.
pub spec fn obeys_rule(ears: [Ear], trial: Trial, chorus: Chorus) -> Bool {
  chorus.entries.size == ears.size
    and trial.roles.size == ears.size
    and every dog, entry in chorus.entries {
      match trial.roles[dog] {
        :siren => entry == some(0)
        :indoors => entry is none
        :listening => every beat: Int {
          (entry is some(joined) and joined <= beat + 1)
            == (friends_heard(ears[dog], chorus.entries, beat) >= ears[dog].threshold)
        }
      }
    }
}

pub spec fn friends_heard(ear: Ear, entries: [Size?], beat: Int) -> Int {
  ear.friends.count(friend => friend < entries.size and entries[friend] is some(at) and at <= beat)
}

pub fn run(ears: [Ear], trial: Trial) -> Chorus {
  require trial.roles.size == ears.size
  claim obeys_rule(ears, trial, result)
  claim terminates

  var chorus = Chorus {
    entries: trial.roles.map(role => if role == :siren { some(0) } else { none }),
  }

  var beat: Size = 0
  loop {
    // The rule has been kept on every beat so far.
    invariant obeys_until(ears, trial, chorus.entries, beat)

    next = after_beat(ears, trial, chorus, beat)
    if next == chorus {
      proof stays_settled(ears, trial, chorus.entries, beat)
      return chorus
    }

    proof fewer_are_silent(chorus.entries, next.entries)
    chorus = next
    beat += 1
  }
}

// Adds every dog that's persuaded on this beat. They all decide at once, so their order is no
// matter.
fn after_beat(ears: [Ear], trial: Trial, chorus: Chorus, beat: Size) -> Chorus {
  proved require trial.roles.size == ears.size and obeys_until(ears, trial, chorus.entries, beat)
  proved require beat + silent_count(chorus.entries) <= ears.size
  claim obeys_until(ears, trial, result.entries, beat + 1)
  claim every dog, entry in chorus.entries { entry is none or result.entries[dog] == entry }

  entries: List<Size?> = List.filled_by(ears.size, dog => {
    is_waiting = trial.roles[dog] == :listening and chorus.entries[dog] is none
    if is_waiting and chorus.persuades(ears[dog], beat) {
      some(beat + 1)
    } else {
      chorus.entries[dog]
    }
  })

  // A dog that has already joined is still persuaded, since its friends keep howling.
  prove every ear in ears {
    friends_heard(ear, entries, beat - 1) <= friends_heard(ear, entries, beat)
  }

  Chorus { entries }
}

// The rule, for a chorus that has only been followed as far as beat `now`.
spec fn obeys_until(ears: [Ear], trial: Trial, entries: [Size?], now: Int) -> Bool {
  entries.size == ears.size and every dog, entry in entries {
    match trial.roles[dog] {
      :siren => entry == some(0)
      :indoors => entry is none
      :listening => (entry else now) <= now and every beat: Int {
        if beat < now {
          (entry is some(joined) and joined <= beat + 1)
            == (friends_heard(ears[dog], entries, beat) >= ears[dog].threshold)
        }
      }
    }
  }
}

// Once a beat brings in nobody new, no later one does.
proof fn stays_settled(ears: [Ear], trial: Trial, entries: [Size?], now: Size) {
  require trial.roles.size == ears.size
  require obeys_until(ears, trial, entries, now) and obeys_until(ears, trial, entries, now + 1)
  claim every ear in ears {
    every beat: Int {
      if beat >= now {
        friends_heard(ear, entries, beat) == friends_heard(ear, entries, now)
      }
    }
  }
}

spec fn silent_count(entries: [Size?]) -> Int { entries.count(entry => entry is none) }

// Each beat that changes anything brings in a dog, which is why a chorus comes to an end.
proof fn fewer_are_silent(before: [Size?], after: [Size?]) {
  require before.size == after.size
  require every dog, entry in before { entry is none or after[dog] == entry }
  claim before == after or silent_count(after) < silent_count(before)

  if before.size > 0 {
    fewer_are_silent(before[..before.size - 1], after[..after.size - 1])
  }
}
