import ./examples { relay, trial_of }

fn true_book() -> Casebook { Casebook { map: relay } }

test "a trial is written down once" {
  var book = Casebook(4)
  for letters in ["S...", ".S..", "S..."] { book.record(trial_of(letters)) }
  expect book.trials == [trial_of("S..."), trial_of(".S..")]
}

test "erasing a friend brings the threshold back within reach" {
  var book = true_book()
  book.toggle_friend(2, 0)
  expect book.map[2] == Ear { friends: [1], threshold: 1 }
}

test "only a trial that raises every dog counts toward the target" {
  (puzzle, none_yet) =
    (Puzzle(relay), Casebook { map: relay, trials: [trial_of(".S.."), trial_of("S..I")] })
  expect none_yet.fewest_starters(puzzle) is none and none_yet.stars(puzzle).is_empty()
  var book = none_yet
  book.record(trial_of("SS.."))
  expect book.fewest_starters(puzzle) == 2 and book.stars(puzzle).is_empty()
  book.record(trial_of("..S."))
  expect book.fewest_starters(puzzle) == 1 and book.stars(puzzle) == [:full_chorus]
}

test "a check that gives nothing away is free" {
  var book = true_book()
  book.record(trial_of("S..."))
  book.set_threshold(2, 1)
  expect book.check(Puzzle(relay)) is :contradicted(2, _)
  book.set_threshold(2, 2)
  expect book.check(Puzzle(relay)) == :correct
  expect book.stars(Puzzle(relay)) == [:true_map, :unaided_map, :full_chorus]
}

test "a check that shows a new trial costs a star, and checking again costs no more" {
  var book = true_book()
  book.set_threshold(2, 1)
  expect book.check(Puzzle(relay)) is :surprised(2, _)
  expect book.check(Puzzle(relay)) is :contradicted(2, _)
  expect book.failed_checks == 1 and book.trials.size == 1
  book.set_threshold(2, 2)
  expect book.check(Puzzle(relay)) == :correct
  expect book.stars(Puzzle(relay)) == [:true_map]
}

test "a book from another yard, or a forged one, doesn't belong" {
  puzzle = Puzzle(relay)
  expect true_book().belongs_to(puzzle) and not Casebook(5).belongs_to(puzzle)
  expect not Casebook { ..Casebook(4), is_confirmed: true }.belongs_to(puzzle)
  expect not Casebook { map: relay, trials: [trial_of("S")] }.belongs_to(puzzle)
  expect not Casebook { map: List.filled(4, Ear { friends: [9] }) }.belongs_to(puzzle)
}

test "a book follows an earlier one only if it undoes none of it" {
  earlier = Casebook { map: relay, trials: [trial_of("S...")], failed_checks: 1 }
  confirmed = Casebook { ..earlier, is_confirmed: true }
  expect confirmed.follows(earlier) and not earlier.follows(confirmed)
  expect not earlier.without(trial_of("S...")).follows(earlier)
  expect not Casebook { ..earlier, failed_checks: 0 }.follows(earlier)
  expect not Casebook { ..confirmed, map: Casebook(4).map }.follows(confirmed)
}

test "a hint about the map needs a yes while it would cost a star, and is counted once" {
  (puzzle, quiet) = (Puzzle(relay), Trial.quiet(4))
  var book = true_book()
  expect book.take_hint(puzzle, 0, quiet, false) is none and book == true_book()
  first = book.take_hint(puzzle, 0, quiet, true)
  expect first is some(:question(0, _, _, _)) and book.take_hint(puzzle, 0, quiet, false) == first
  expect book.hints.size == 1
  expect book.check(puzzle) == :correct and book.stars(puzzle) == [:true_map]
}

test "after a wrong guess, a hint has no star left to cost" {
  expect not Casebook { map: relay, failed_checks: 1 }.would_hint_cost_star(Puzzle(relay))
}

test "a hint on a confirmed map is counted, and leaves its stars alone" {
  puzzle = Puzzle(relay)
  var book = Casebook { map: relay, is_confirmed: true }
  expect book.take_hint(puzzle, 0, trial_of(".S.."), false) == :start(0, [0])
  expect book.take_hint(puzzle, 0, trial_of("SS.."), false) == :sound_siren([0])
  expect book.take_hint(puzzle, 0, trial_of("..S."), false) == :sound_siren([2])
  expect book.hints.size == 2 and book.stars(puzzle) == [:true_map, :unaided_map]
  book.record(trial_of("S..."))
  expect book.take_hint(puzzle, 0, trial_of("...."), true) is none and book.hints.size == 2
}

test "a book can't follow by forgetting a hint, or by adding one that loses an earned star" {
  confirmed = Casebook { map: relay, is_confirmed: true }
  hinted = Casebook { ..confirmed, hints: [:start(0)] }
  expect hinted.follows(confirmed) and not confirmed.follows(hinted)
  expect not Casebook { ..confirmed, hints: [:fact(0, :needs(1))] }.follows(confirmed)
}

type RelayDog = Int where 0 <= it < 4

type Step =
  | toggle(RelayDog, RelayDog)
  | threshold(RelayDog, RelayDog)
  | start(RelayDog)
  | check
  | hint(RelayDog)

test "whatever the player does, the book still belongs and reads back" (steps: List<Step>) {
  puzzle = Puzzle(relay)
  var book = true_book()
  for step in steps {
    match step {
      :toggle(dog, friend) => book.toggle_friend(dog, friend)
      :threshold(dog, extra) => book.set_threshold(dog, 1 + extra)
      :start(dog) => book.record(trial_of(".".repeat(dog) + "S" + ".".repeat(3 - dog)))
      :check => _ = book.check(puzzle)
      :hint(dog) => _ = book.take_hint(puzzle, dog, Trial.quiet(4), true)
    }

    expect book.belongs_to(puzzle)
  }

  expect json.try_decode<Casebook>(json.encode(book)) == book
}
