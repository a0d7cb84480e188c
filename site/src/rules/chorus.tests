import ./examples { Sketches, ears_of, relay, roles_of, trial_of }

test "each dog joins on the beat after its threshold is met" {
  chorus = run(relay, trial_of("S..."))
  expect chorus.entries == [0, 1, 2, 3]
  expect chorus.is_full() and chorus.last_beat() == 3 and chorus.voice_count() == 4
  expect run(relay, trial_of("SS..")).entries == [0, 0, 1, 2]
}

test "one friend isn't enough for a dog that needs two" {
  chorus = run(relay, trial_of(".S.."))
  expect chorus.entries == [none, 0, none, none]
  expect not chorus.is_full() and chorus.last_beat() == 0 and chorus.voice_count() == 1
}

test "an indoor dog neither joins nor passes the howl on" {
  expect run(relay, trial_of("SI..")).entries == [0, none, none, none]
}

test "without a siren nobody howls" {
  chorus = run(relay, trial_of("...."))
  expect chorus.voice_count() == 0 and chorus.last_beat() == 0
}

test "a chorus matches one that's kept as a set of howling dogs" (sketches: Sketches) {
  (ears, trial) = (ears_of(sketches), roles_of(sketches))
  chorus = run(ears, trial)
  var howling = Set.of(trial.dogs_with(:siren))
  for beat in 0..=ears.size {
    for dog in 0..ears.size { expect chorus.has_started(dog, beat) == howling.has(dog) }
    joining = trial.dogs_with(:listening)
      .filter(dog => ears[dog].friends.count(friend => howling.has(friend)) >= ears[dog].threshold)
    for dog in joining { howling.add(dog) }
  }
}
