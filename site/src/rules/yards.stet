// The yards that can be played: six along a trail, and any number of wild ones.
import ./ear { Ear, Threshold, is_playable }
import ./puzzle { Puzzle }
import ./wild { Pack }

pub table Stop | title: Str       | blurb: Str {
  first_snow   | "First Snow"     | "Four pups, and each listens to just one other."
  it_takes_two | "It Takes Two"   | "Some of these dogs won't budge for a single friend."
  two_sleds    | "Two Sleds"      | "Two teams share this yard, and barely speak."
  the_gossip   | "The Gossip"     | "The dog with the most listeners may not be one to start."
  old_hands    | "Old Hands"      | "These veterans have heard it all, and take some persuading."
  long_night   | "The Long Night" | "The whole kennel is out, and dawn is weeks away."
}

pub const seed_count = 100_000

pub type Seed = Int where 0 <= it < seed_count
pub type Yard = trail(Stop) | wild(Pack, Seed)

// The yard's name in links and in storage.
pub fn Yard.key(self) -> Text {
  match self {
    :trail(stop) => stop.name
    :wild(pack, seed) => "{pack.name}-{seed}"
  }
}

pub fn from_key(key: Str) -> Yard? {
  (name, some(number)) = key.cut('-') else return :trail(try Stop.from_name(key))
  :wild(try Pack.from_name(name), try Seed.of(try number.to_int()))
}

pub fn Yard.title(self) -> Text {
  match self {
    :trail(stop) => stop.title
    :wild(_, seed) => "Wild Yard {seed}"
  }
}

pub fn Yard.blurb(self) -> Text {
  match self {
    :trail(stop) => stop.blurb
    :wild(pack, _) => "A {pack.name} pack, far off the trail."
  }
}

pub fn Yard.next_stop(self) -> Stop? {
  :trail(stop) = self else return none
  Stop.all.get(Int(stop) + 1)
}

// The size of wild yard to offer after this one.
pub fn Yard.pack(self) -> Pack {
  if self is :wild(pack, _) { pack } else { :large }
}

// The number of dogs, which is known without making the yard up.
pub fn Yard.size(self) -> Size {
  match self {
    :trail(stop) => ears_at(stop).size
    :wild(pack, _) => pack.size
  }
}

pub fn Yard.puzzle(self) -> Puzzle {
  claim result.size() == @size()

  // Otherwise its true map couldn't be drawn, or found by trials.
  claim is_playable(result.ears)

  match self {
    :trail(stop) => Puzzle(ears_at(stop))
    :wild(pack, seed) => wild.invent(pack, seed)
  }
}

// Spoilers. Each list goes through the dogs from A onward.
fn ears_at(stop: Stop) -> List<Ear> {
  match stop {
    :first_snow => [needs(1, "C"), needs(1, "A"), needs(1, "D"), needs(1, "C")]
    :it_takes_two => [needs(1, "D"), needs(2, "AE"), needs(2, "BD"), needs(2, "BC"), needs(1, "AC")]
    :two_sleds => [
      needs(1, "CE"), needs(2, "DF"), needs(2, "AE"), needs(2, "CF"), needs(2, "AF"),
      needs(1, "BD"),
    ]
    :the_gossip => [
      needs(1, "G"), needs(2, "AG"), needs(1, "BG"), needs(3, "AEF"), needs(2, "DF"),
      needs(3, "BDE"), needs(2, "EF"),
    ]
    :old_hands => [
      needs(3, "EFG"), needs(3, "ACH"), needs(2, "BD"), needs(3, "BEF"), needs(2, "CGH"),
      needs(2, "CG"), needs(1, "F"), needs(1, "ACG"),
    ]
    :long_night => [
      needs(3, "DGH"), needs(2, "CFG"), needs(2, "ABD"), needs(4, "EHIJ"), needs(1, "B"),
      needs(2, "HI"), needs(4, "AEHI"), needs(1, "B"), needs(3, "BCDG"), needs(4, "CDEF"),
    ]
  }
}

fn needs(threshold: Threshold, initials: Str) -> Ear {
  // allow(slow-guard): There are four friends at most.
  Ear { friends: initials.bytes.map(initial => Size(initial - 'A')), threshold }
}
