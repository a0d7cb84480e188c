// Chooses a hint. Nothing here is given the real yard, so it can't let slip what the player has no
// way to know.
import json { Json }
import ./clues { is_group }
import ./ear { Dog, Ear, Threshold, all_but, all_dogs }
import ./puzzle { raises }
import ./telling { joins }
import ./trial { Trial }

// Something that's true of a dog's ear.
pub type Fact = listens_to(friend: Dog) | ignores(stranger: Dog) | needs(threshold: Threshold)
pub Fact is Json

pub type Hint =
  | fact(dog: Dog, fact: Fact)
  // With these sirens, `yes` of the dog's explanations have it join on beat 1, and `no` don't.
  | question(dog: Dog, sirens: List<Dog>, yes: Size, no: Size)
  | check_map
  // The sirens are those that are kept, and this dog.
  | start(dog: Dog, sirens: List<Dog>)
  | sound_siren(sirens: List<Dog>)

// The dogs that the hint gives the siren to, if it sets up a trial.
pub fn Hint.sirens(self) -> List<Dog>? {
  match self {
    :question(_, sirens, _, _) | :start(_, sirens) | :sound_siren(sirens) => sirens
    :fact(_, _) | :check_map => none
  }
}

// What's counted and saved of a hint. Two hints that give the same advice count as one.
pub type Advice =
  | fact(dog: Dog, fact: Fact)
  | question(dog: Dog, sirens: List<Dog>)
  | start(dog: Dog)
  | sound_siren

pub Advice is Json

// "Check your map." is free.
pub fn Hint.advice(self) -> Advice? {
  match self {
    :fact(dog, fact) => :fact(dog, fact)
    :question(dog, sirens, _, _) => :question(dog, sirens)
    :check_map => none
    :start(dog, _) => :start(dog)
    :sound_siren(_) => :sound_siren
  }
}

pub fn Advice.is_about_map(self) -> Bool { self is :fact(_, _) | :question(_, _) }

pub spec fn is_true_of(fact: Fact, ear: Ear) -> Bool {
  match fact {
    :listens_to(friend) => ear.friends.has(friend)
    :ignores(stranger) => not ear.friends.has(stranger)
    :needs(threshold) => ear.threshold == threshold
  }
}

// Whether the fact is true of every explanation, and one move would make it true of the drawing.
pub spec fn is_worth_saying(fact: Fact, drawn: Ear, left: [Ear]) -> Bool {
  (every ear in left { is_true_of(fact, ear) })
    and not is_true_of(fact, drawn)
    and if fact is :needs(threshold) { threshold <= drawn.friends.size }
}

// `left` has the explanations that are left for each dog.
pub fn about_map(map: [Ear], left: [List<Ear>], open: Dog) -> Hint {
  require open < map.size and left.size == map.size

  dog = dog_in_doubt(map, left, open) else return :check_map
  if fact_to_draw(map[dog], left[dog]) is some(fact) { return :fact(dog, fact) }
  sirens = evenest_split(left[dog], dog, map.size)
  yes = count_joining(left[dog], sirens)
  :question(dog, sirens, yes, left[dog].size - yes)
}

// The open dog, or else the first, that isn't settled.
fn dog_in_doubt(map: [Ear], left: [List<Ear>], open: Dog) -> Dog? {
  require open < map.size and left.size == map.size

  if not is_settled(map[open], left[open]) { return open }
  all_dogs(map.size).first_where(dog => not is_settled(map[dog], left[dog]))
}

pub fn are_all_settled(map: [Ear], left: [List<Ear>]) -> Bool {
  require left.size == map.size

  all_dogs(map.size).all(dog => is_settled(map[dog], left[dog]))
}

fn is_settled(drawn: Ear, left: [Ear]) -> Bool { left.size == 1 and left[0] == drawn }

fn fact_to_draw(drawn: Ear, left: [Ear]) -> Fact? {
  require not left.is_empty()
  claim if result is some(fact) { is_worth_saying(fact, drawn, left) }
  claim if result is none {
    every fact: Fact { not is_worth_saying(fact, drawn, left) }
  }

  missing = left[0].friends.first_where(friend => {
    not drawn.friends.has(friend) and left.all(ear => ear.friends.has(friend))
  })

  if missing is some(friend) { return :listens_to(friend) }
  mistaken = drawn.friends.first_where(friend => left.all(ear => not ear.friends.has(friend)))
  if mistaken is some(stranger) { return :ignores(stranger) }
  threshold = left[0].threshold
  can_be_set = threshold != drawn.threshold and threshold <= drawn.friends.size
  if can_be_set and left.all(ear => ear.threshold == threshold) { return :needs(threshold) }
  none
}

// Ties go to the smaller group, and then to the alphabetically first.
fn evenest_split(left: [Ear], dog: Dog, size: Size) -> List<Dog> {
  groups = clues.groups_of(all_but(dog, size), size)
  groups.min_by(
    group => ((2 * count_joining(left, group) - left.size).abs(), group.size, group[..])
  ) else panic("there's always the empty group")
}

fn count_joining(left: [Ear], sirens: [Dog]) -> Size {
  claim result == left.count(ear => joins(ear, sirens))

  left.count(ear => ear.friends.count(friend => sirens.has(friend)) >= ear.threshold)
}

// `map` has been confirmed, `target` is the fewest starters that raise it, and `sirens` are the
// dogs that have one now.
pub fn about_starters(map: [Ear], target: Size, sirens: [Dog]) -> Hint {
  starters = nearest_starters(map, target, sirens)
  missing = starters.first_where(dog => not sirens.has(dog)) else return :sound_siren(starters)
  :start(missing, starters.filter(dog => dog == missing or sirens.has(dog)))
}

// Of the sets that meet the target, the alphabetically first of those that share the most sirens.
fn nearest_starters(map: [Ear], target: Size, sirens: [Dog]) -> List<Dog> {
  groups = clues.groups_of(all_dogs(map.size), target)
  enough = groups.filter(group => raises(map, Trial.starting(group, map.size)))
  enough.min_by(group => (-group.count(dog => sirens.has(dog)), group[..]))
    else panic("the target can always be met")
}
