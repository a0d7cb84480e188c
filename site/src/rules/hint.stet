// Chooses a hint. Nothing here is given the real yard, so it can't let slip what the player has no
// way to know.
import json { Json }
import ./chorus
import ./clues { explains, is_group }
import ./ear { Dog, Ear, Threshold, all_but, all_dogs, is_possible }
import ./puzzle { raises }
import ./telling { joins, telling_group }
import ./trial { Trial }

// Something that's true of a dog's ear.
pub type Fact = listens_to(friend: Dog) | ignores(stranger: Dog) | needs(threshold: Threshold)
pub Fact is Json

pub type Hint =
  | fact(dog: Dog, fact: Fact)
  // With these sirens, `yes` of the dog's explanations have it join on beat 1, and `no` don't.
  | question(dog: Dog, sirens: List<Dog>, yes: Size, no: Size)
  | check_map
  // The sirens are those that are kept, and this dog.
  | start(dog: Dog, sirens: List<Dog>)
  | sound_siren(sirens: List<Dog>)

// The dogs that the hint gives the siren to, if it sets up a trial.
pub fn Hint.sirens(self) -> List<Dog>? {
  match self {
    :question(_, sirens, _, _) | :start(_, sirens) | :sound_siren(sirens) => sirens
    :fact(_, _) | :check_map => none
  }
}

// What's counted and saved of a hint. Two hints that give the same advice count as one.
pub type Advice =
  | fact(dog: Dog, fact: Fact)
  | question(dog: Dog, sirens: List<Dog>)
  | start(dog: Dog)
  | sound_siren

pub Advice is Json

// "Check your map." is free.
pub fn Hint.advice(self) -> Advice? {
  match self {
    :fact(dog, fact) => :fact(dog, fact)
    :question(dog, sirens, _, _) => :question(dog, sirens)
    :check_map => none
    :start(dog, _) => :start(dog)
    :sound_siren(_) => :sound_siren
  }
}

pub fn Advice.is_about_map(self) -> Bool { self is :fact(_, _) | :question(_, _) }

pub spec fn is_true_of(fact: Fact, ear: Ear) -> Bool {
  match fact {
    :listens_to(friend) => ear.friends.has(friend)
    :ignores(stranger) => not ear.friends.has(stranger)
    :needs(threshold) => ear.threshold == threshold
  }
}

// Whether the fact is true of every explanation, and one move would make it true of the drawing.
pub spec fn is_worth_saying(fact: Fact, drawn: Ear, left: [Ear]) -> Bool {
  (every ear in left { is_true_of(fact, ear) })
    and not is_true_of(fact, drawn)
    and if fact is :needs(threshold) { threshold <= drawn.friends.size }
}

spec fn are_explanations(left: [Ear], dog: Dog, size: Int) -> Bool {
  left.all_distinct(ear => ear) and every ear in left { is_possible(ear, dog, size) }
}

// How far these sirens are from splitting the explanations in half.
spec fn imbalance(left: [Ear], sirens: [Dog]) -> Int {
  (2 * left.count(ear => joins(ear, sirens)) - left.size).abs()
}

// `left` has the explanations that are left for each dog.
pub fn about_map(map: [Ear], left: [List<Ear>], open: Dog) -> Hint {
  require open < map.size and left.size == map.size
  proved require every dog, ears in left { are_explanations(ears, dog, map.size) }
  claim (result is :check_map) == are_all_settled(map, left)
  claim match result {
    :fact(dog, fact) => dog < map.size and is_worth_saying(fact, map[dog], left[dog])
    :question(dog, sirens, yes, no) => dog < map.size
      and is_group(sirens, all_but(dog, map.size), map.size)
      and yes == left[dog].count(ear => joins(ear, sirens))
      and yes + no == left[dog].size
      and yes > 0
      and no > 0
    :check_map => true
    :start(_, _) | :sound_siren(_) => false
  }

  dog = dog_in_doubt(map, left, open) else return :check_map
  if fact_to_draw(map[dog], left[dog]) is some(fact) { return :fact(dog, fact) }
  proof last_explanation_can_be_drawn(map[dog], left[dog])
  sirens = evenest_split(left[dog], dog, map.size)
  yes = count_joining(left[dog], sirens)
  :question(dog, sirens, yes, left[dog].size - yes)
}

// The open dog, or else the first, that isn't settled.
fn dog_in_doubt(map: [Ear], left: [List<Ear>], open: Dog) -> Dog? {
  require open < map.size and left.size == map.size

  if not is_settled(map[open], left[open]) { return open }
  all_dogs(map.size).first_where(dog => not is_settled(map[dog], left[dog]))
}

pub fn are_all_settled(map: [Ear], left: [List<Ear>]) -> Bool {
  require left.size == map.size
  claim result == every dog, drawn in map { left[dog].size == 1 and left[dog][0] == drawn }

  all_dogs(map.size).all(dog => is_settled(map[dog], left[dog]))
}

fn is_settled(drawn: Ear, left: [Ear]) -> Bool { left.size == 1 and left[0] == drawn }

fn fact_to_draw(drawn: Ear, left: [Ear]) -> Fact? {
  require not left.is_empty()
  claim if result is some(fact) { is_worth_saying(fact, drawn, left) }
  claim if result is none {
    every fact: Fact { not is_worth_saying(fact, drawn, left) }
  }

  missing = left[0].friends.first_where(friend => {
    not drawn.friends.has(friend) and left.all(ear => ear.friends.has(friend))
  })

  if missing is some(friend) { return :listens_to(friend) }
  mistaken = drawn.friends.first_where(friend => left.all(ear => not ear.friends.has(friend)))
  if mistaken is some(stranger) { return :ignores(stranger) }
  threshold = left[0].threshold
  can_be_set = threshold != drawn.threshold and threshold <= drawn.friends.size
  if can_be_set and left.all(ear => ear.threshold == threshold) { return :needs(threshold) }
  none
}

// So a dog that needs no more trials always has a fact to draw, until it's settled.
proof fn last_explanation_can_be_drawn(drawn: Ear, left: [Ear]) {
  require every ear in left { ear.threshold <= ear.friends.size }
  require every fact: Fact { not is_worth_saying(fact, drawn, left) }
  claim if left.size == 1 { left[0] == drawn }

  if left.size == 1 {
    prove every friend in left[0].friends {
      not is_worth_saying(:listens_to(friend), drawn, left) and drawn.friends.has(friend)
    }

    prove every friend in drawn.friends {
      not is_worth_saying(:ignores(friend), drawn, left) and left[0].friends.has(friend)
    }

    same_members_sorted(drawn.friends, left[0].friends, (a, b) => a < b)
    prove not is_worth_saying(:needs(left[0].threshold), drawn, left)
  }
}

// Ties go to the smaller group, and then to the alphabetically first.
fn evenest_split(left: [Ear], dog: Dog, size: Size) -> List<Dog> {
  proved require left.size > 1 and are_explanations(left, dog, size)
  claim is_group(result, all_but(dog, size), size)
  claim every group: List<Dog> {
    if is_group(group, all_but(dog, size), size) {
      imbalance(left, result) <= imbalance(left, group)
    }
  }

  claim 0 < left.count(ear => joins(ear, result)) < left.size

  others = all_but(dog, size)

  // Some group tells the first two apart, so the evenest can't leave them all on one side.
  spec telling = telling_group(left[0], left[1])
  prove is_group(telling, others, size) by { pigeonhole_in_range(telling, other => other, 0, size) }

  prove imbalance(left, telling) < left.size

  groups = clues.groups_of(others, size)
  groups.min_by(
    group => ((2 * count_joining(left, group) - left.size).abs(), group.size, group[..])
  ) else panic("there's always the empty group")
}

fn count_joining(left: [Ear], sirens: [Dog]) -> Size {
  claim result == left.count(ear => joins(ear, sirens))

  left.count(ear => ear.is_set_off_by(sirens))
}

// Whichever way the dog goes in a question's trial, one of its explanations had it go the other.
pub proof fn question_rules_one_out(
  ears: [Ear],
  left: [Ear],
  dog: Dog,
  sirens: [Dog],
  trial: Trial,
) {
  require dog < ears.size and is_group(sirens, all_but(dog, ears.size), ears.size)
  require trial.starts_just(sirens, ears.size)
  require 0 < left.count(ear => joins(ear, sirens)) < left.size
  claim any ear in left { not explains(ear, dog, trial, chorus.run(ears, trial)) }

  // Just the sirens are howling on beat 0, so they alone decide whether the dog joins on beat 1.
  heard = chorus.run(ears, trial)
  prove every other: Dog {
    sirens.has(other) == (other < ears.size and heard.entries[other] is some(at) and at <= 0)
  }
}

// Whether these starters raise the yard, and meet the target.
pub spec fn is_winning(starters: [Dog], ears: [Ear], target: Int) -> Bool {
  is_group(starters, all_dogs(ears.size), target)
    and raises(ears, Trial.starting(starters, ears.size))
}

// `map` has been confirmed, `target` is the fewest starters that raise it, and `sirens` are the
// dogs that have one now.
pub fn about_starters(map: [Ear], target: Size, sirens: [Dog]) -> Hint {
  claim match result {
    :start(dog, kept) => not sirens.has(dog)
      and (every other in kept { other == dog or sirens.has(other) })
      and any starters: List<Dog> {
        is_winning(starters, map, target) and starters.has(dog) and every other: Dog {
          kept.has(other) == (starters.has(other) and (other == dog or sirens.has(other)))
        }
      }
    :sound_siren(kept) => is_winning(kept, map, target) and every dog in kept { sirens.has(dog) }
    :fact(_, _) | :question(_, _, _, _) | :check_map => false
  }

  starters = nearest_starters(map, target, sirens)
  missing = starters.first_where(dog => not sirens.has(dog)) else return :sound_siren(starters)
  :start(missing, starters.filter(dog => dog == missing or sirens.has(dog)))
}

// Of the sets that meet the target, the alphabetically first of those that share the most sirens.
fn nearest_starters(map: [Ear], target: Size, sirens: [Dog]) -> List<Dog> {
  claim is_winning(result, map, target)
  claim every other: List<Dog> {
    if Trial.starting(other, map.size) returns _ and is_winning(other, map, target) {
      other.count(dog => sirens.has(dog)) <= result.count(dog => sirens.has(dog))
    }
  }

  groups = clues.groups_of(all_dogs(map.size), target)
  enough = groups.filter(group => raises(map, Trial.starting(group, map.size)))
  prove every other: List<Dog> {
    if Trial.starting(other, map.size) returns _ and is_winning(other, map, target) {
      groups.has(other) and enough.has(other)
    }
  }

  enough.min_by(group => (-group.count(dog => sirens.has(dog)), group[..]))
    else panic("the target can always be met")
}
