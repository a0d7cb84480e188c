// Holds the hints against a slow model, which is written from the rules for hints in README.md. It
// uses no clues: it learns what an ear would do by putting it in the yard and running the chorus.
import ./casebook { Casebook }
import ./chorus
import ./ear { Dog, Ear, all_but, all_dogs }
import ./examples { Sketch, ears_of }
import ./hint { Hint }
import ./puzzle { Puzzle }
import ./trial { Role, Trial }
import ./yards

// Every group of the dogs, the smaller first, and then alphabetically.
fn subsets(dogs: [Dog]) -> List<List<Dog>> {
  var groups: List<List<Dog>> = [[]]
  for dog in dogs { groups.append(groups.map(group => group + [dog])) }
  groups.sorted_by(group => (group.size, group.map(dog => "{dog}").join("")))
}

fn sirens_for(group: [Dog], size: Size) -> Trial {
  var trial = Trial.quiet(size)
  for dog in group { trial.roles[dog] = :siren }
  trial
}

fn run_with(ears: [Ear], dog: Dog, ear: Ear, trial: Trial) -> chorus.Chorus {
  chorus.run(all_dogs(ears.size).map(other => if other == dog { ear } else { ears[other] }), trial)
}

fn model_explanations(ears: [Ear], trials: [Trial], dog: Dog) -> List<Ear> {
  var left = List<Ear>()
  for friends in subsets(all_but(dog, ears.size)) {
    if ears.all(real => real.friends.size < friends.size) { continue }
    for threshold in 1..=friends.size {
      ear = Ear { friends, threshold }
      if trials.all(trial => run_with(ears, dog, ear, trial) == chorus.run(ears, trial)) {
        left.push(ear)
      }
    }
  }

  left
}

fn model_map_hint(ears: [Ear], book: Casebook, open: Dog) -> Hint {
  dogs = all_dogs(ears.size)
  dog = ([open] + dogs).first_where(
    it => model_explanations(ears, book.trials, it) != [book.map[it]]
  ) else return :check_map
  (drawn, left) = (book.map[dog], model_explanations(ears, book.trials, dog))
  for other in dogs {
    if left.count(ear => ear.friends.has(other)) == left.size and not drawn.friends.has(other) {
      return :fact(dog, :listens_to(other))
    }
  }

  for other in drawn.friends {
    if left.count(ear => ear.friends.has(other)) == 0 { return :fact(dog, :ignores(other)) }
  }

  for threshold in 1..=drawn.friends.size {
    if left.count(ear => ear.threshold == threshold) == left.size and drawn.threshold != threshold {
      return :fact(dog, :needs(threshold))
    }
  }

  var best = Hint.check_map, most_ruled_out = 0
  for group in subsets(all_but(dog, ears.size)) {
    trial = sirens_for(group, ears.size)
    yes = left.count(ear => run_with(ears, dog, ear, trial).entries[dog] == 1)
    no = left.size - yes
    if min(yes, no) > most_ruled_out {
      most_ruled_out = min(yes, no)
      best = :question(dog, group, yes, no)
    }
  }

  best
}

fn model_starter_hint(ears: [Ear], setup: Trial) -> Hint {
  enough = subsets(all_dogs(ears.size))
    .filter(group => chorus.run(ears, sirens_for(group, ears.size)).is_full())
  var best = copy enough[0]
  for group in enough {
    if group.size == best.size and shared(group, setup).size > shared(best, setup).size {
      best = group
    }
  }

  for dog in best {
    if setup.roles[dog] != :siren { return :start(dog, (shared(best, setup) + [dog]).sorted()) }
  }

  :sound_siren(best)
}

fn shared(group: [Dog], setup: Trial) -> List<Dog> {
  group.filter(dog => setup.roles[dog] == :siren)
}

data Player { book: Casebook, open: Dog = 0, setup: Trial }

// Takes a hint and does as it says. It has to be true, and a question has to get the player
// further.
fn Player.obey(edit self, puzzle: Puzzle) -> Hint {
  stars = @book.stars(puzzle)
  given = @book.take_hint(puzzle, @open, @setup, true) else panic("an unsolved yard has a hint")
  expect @book.stars(puzzle) == stars
  match given {
    :fact(dog, fact) => {
      @open = dog
      match fact {
        :listens_to(other) | :ignores(other) => {
          expect puzzle.ears[dog].friends.has(other) == (fact is :listens_to(_))
          @book.toggle_friend(dog, other)
        }
        :needs(threshold) => {
          expect puzzle.ears[dog].threshold == threshold
          @book.set_threshold(dog, threshold)
        }
      }
    }
    :question(dog, sirens, yes, no) => {
      @open = dog
      @setup = sirens_for(sirens, puzzle.size())
      @book.record(@setup)
      did_join = chorus.run(puzzle.ears, @setup).entries[dog] == 1
      expect @book.explanations_of(dog, puzzle).size <= if did_join { yes } else { no }
      expect yes > 0 and no > 0
    }
    :check_map => expect @book.check(puzzle) == :correct
    :start(_, sirens) => @setup = sirens_for(sirens, puzzle.size())
    :sound_siren(sirens) => {
      @book.record(sirens_for(sirens, puzzle.size()))
      expect @book.is_solved(puzzle)
    }
  }

  given
}

type Kennel = List<Sketch> where 2 <= it.size <= 6
type Move = toggle(u8, u8) | needs(u8, u8) | role(u8, Role) | sound | study(u8) | check | hint
type Moves = List<Move> where it.size <= 30

test "after any play, hints agree with the model, and solve the yard" (
  kennel: Kennel,
  moves: Moves,
) {
  puzzle = Puzzle(ears_of(kennel))
  size = puzzle.size()
  var player = Player { book: Casebook(size), setup: Trial.quiet(size) }
  for move in moves + List.filled(100, Move.hint) {
    match move {
      :toggle(dog, friend) => player.book.toggle_friend(Int(dog) % size, Int(friend) % size)
      :needs(dog, extra) => player.book.set_threshold(Int(dog) % size, 1 + Int(extra) % size)
      :role(dog, role) => player.setup.toggle(Int(dog) % size, role)
      :sound => player.book.record(player.setup)
      :study(dog) => player.open = Int(dog) % size
      :check => _ = player.book.check(puzzle)
      :hint => if not player.book.is_solved(puzzle) {
        expected = if player.book.is_confirmed {
          model_starter_hint(puzzle.ears, player.setup)
        } else {
          model_map_hint(puzzle.ears, player.book, player.open)
        }

        expect player.obey(puzzle) == expected
      }
    }
  }

  expect player.book.is_solved(puzzle)
}

test "hints alone solve the trail's yards, and a wild one of each pack" {
  key = each(
    "first_snow",
    "it_takes_two",
    "two_sleds",
    "the_gossip",
    "old_hands",
    "long_night",
    "small-1",
    "medium-1",
    "large-1",
  )
  puzzle = (yards.from_key(key) else panic("no such yard")).puzzle()
  var player = Player { book: Casebook(puzzle.size()), setup: Trial.quiet(puzzle.size()) }
  for _ in 0..150 {
    if not player.book.is_solved(puzzle) { _ = player.obey(puzzle) }
  }

  expect player.book.stars(puzzle) == [:true_map, :full_chorus] and player.book.failed_checks == 0
}
