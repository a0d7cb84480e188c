// Small yards and trials that several files' tests share.
import ./ear { Dog, Ear }
import ./trial { Role, Trial }

// Dog 0 sets off dog 1, the two together set off dog 2, and that sets off dog 3, which dog 0 hears.
pub const relay: List<Ear> = [
  Ear { friends: [3] },
  Ear { friends: [0] },
  Ear { friends: [0, 1], threshold: 2 },
  Ear { friends: [2] },
]

// Reads a letter for each dog: "S" for the siren, "I" for indoors, and "." for listening.
pub fn trial_of(letters: Str) -> Trial {
  roles = letters.bytes.map(letter => match letter {
    'S' => Role.siren
    'I' => Role.indoors
    else => Role.listening
  })

  Trial { roles }
}

// The makings of one dog, for a test to generate. Each bit of `friends` stands for a dog.
pub data Sketch { friends: u8, stubbornness: u8, role: Role }

pub type Sketches = List<Sketch> where 2 <= it.size <= 7

// In the yard that this makes, every dog has a friend, and a threshold that can be met.
pub fn ears_of(sketches: Sketches) -> List<Ear> {
  List.filled_by(sketches.size, dog => {
    var friends = List<Dog>()
    for other in 0..sketches.size {
      if other != dog and (sketches[dog].friends >> other) & 1 == 1 { friends.push(other) }
    }

    if friends.is_empty() { friends.push((dog + 1) % sketches.size) }
    Ear { friends, threshold: 1 + Int(sketches[dog].stubbornness) % friends.size }
  })
}

pub fn roles_of(sketches: Sketches) -> Trial { Trial { roles: sketches.map(it => it.role) } }
