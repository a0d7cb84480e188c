import ../huskies { Husky }

expect Voice.all.map(it => it.name) == Husky.all.map(it => it.name)

test "every dog has a note of its own, more than a semitone from any other" {
  expect Voice.all.all(one => Voice.all.count(other => 0.94 < other.pitch / one.pitch < 1.06) == 1)
}
