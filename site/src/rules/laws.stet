// What follows from the rule in chorus.stet. These are proved, and none of them is ever run.
import ./chorus { Chorus, friends_heard, obeys_rule }
import ./ear { Dog, Ear }
import ./trial { Trial }

// The rule leaves nothing to chance: just one chorus obeys it.
pub proof fn same_trial_same_chorus(ears: [Ear], trial: Trial, first: Chorus, second: Chorus) {
  require obeys_rule(ears, trial, first) and obeys_rule(ears, trial, second)
  claim first == second

  indoor_dogs_influence_nobody(ears, ears, trial, first, second)
}

// Make or break any friendships with the dogs that are indoors, and the chorus is the same.
pub proof fn indoor_dogs_influence_nobody(
  ears: [Ear],
  other_ears: [Ear],
  trial: Trial,
  first: Chorus,
  second: Chorus,
) {
  require are_alike_outdoors(ears, other_ears, trial)
  require obeys_rule(ears, trial, first) and obeys_rule(other_ears, trial, second)
  claim first == second

  prove every beat: Size { agree_on(first, second, beat) } by {
    agree_by_induction(ears, other_ears, trial, first, second, beat)
  }
}

// No howl comes from nowhere: a dog without the siren has a friend that started the beat before.
pub proof fn every_entry_has_a_cause(
  ears: [Ear],
  trial: Trial,
  chorus: Chorus,
  dog: Dog,
  beat: Size,
) {
  require obeys_rule(ears, trial, chorus)
  require dog < ears.size and trial.roles[dog] != :siren and chorus.entries[dog] == beat
  claim any friend in ears[dog].friends {
    chorus.entries.get(friend) is some(some(at)) and at + 1 == beat
  }

  prove friends_heard(ears[dog], chorus.entries, beat - 2)
    < friends_heard(ears[dog], chorus.entries, beat - 1)
}

spec fn is_outdoors(trial: Trial, dog: Dog) -> Bool {
  dog < trial.roles.size and trial.roles[dog] != :indoors
}

spec fn outdoor_friends(ear: Ear, trial: Trial) -> [Dog] {
  ear.friends.filter(friend => is_outdoors(trial, friend))
}

pub spec fn are_alike_outdoors(ears: [Ear], other_ears: [Ear], trial: Trial) -> Bool {
  ears.size == other_ears.size and ears.size == trial.roles.size and every dog, ear in ears {
    trial.roles[dog] != :listening
      or (ear.threshold == other_ears[dog].threshold
        and outdoor_friends(ear, trial) == outdoor_friends(other_ears[dog], trial))
  }
}

spec fn agree_on(first: Chorus, second: Chorus, beat: Int) -> Bool {
  first.entries.size == second.entries.size and every dog, entry in first.entries {
    (entry is some(at) and at <= beat) == (second.entries[dog] is some(other) and other <= beat)
  }
}

proof fn agree_by_induction(
  ears: [Ear],
  other_ears: [Ear],
  trial: Trial,
  first: Chorus,
  second: Chorus,
  beat: Int,
) {
  require are_alike_outdoors(ears, other_ears, trial) and beat >= -1
  require obeys_rule(ears, trial, first) and obeys_rule(other_ears, trial, second)
  claim agree_on(first, second, beat)

  if beat >= 0 {
    agree_by_induction(ears, other_ears, trial, first, second, beat - 1)
    prove every dog, ear in ears {
      if trial.roles[dog] == :listening {
        friends_heard(ear, first.entries, beat - 1)
          == friends_heard(other_ears[dog], second.entries, beat - 1)
      }
    } by {
      hear_alike(ear, other_ears[dog], trial, first, second, beat - 1)
    }
  }
}

proof fn hear_alike(ear: Ear, other: Ear, trial: Trial, first: Chorus, second: Chorus, beat: Int) {
  require agree_on(first, second, beat) and first.entries.size == trial.roles.size
  require every dog, role in trial.roles { role != :indoors or first.entries[dog] is none }
  require outdoor_friends(ear, trial) == outdoor_friends(other, trial)
  claim friends_heard(ear, first.entries, beat) == friends_heard(other, second.entries, beat)

  prove friends_heard(ear, first.entries, beat)
    == outdoor_friends(ear, trial).count(friend => first.has_started(friend, beat))
}
