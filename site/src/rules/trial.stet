// What the player does with each dog before sounding the siren.
import json { Json }
import ./ear { Dog, all_dogs }

pub type Role = listening | siren | indoors
pub Role is Json

// A trial has a role for each dog in the yard.
pub data Trial { roles: List<Role> }
pub Trial is Json

// A trial in which every dog is outside, and none has the siren.
pub fn Trial.quiet(size: Size) -> Trial { Trial { roles: List.filled(size, Role.listening) } }

// A trial in which every dog is outside, and just these have the siren.
pub fn Trial.starting(starters: [Dog], size: Size) -> Trial {
  claim result.starts_just(starters, size)

  Trial {
    roles: List.filled_by(size, dog => if starters.has(dog) { Role.siren } else { Role.listening }),
  }
}

pub spec fn Trial.starts_just(self, starters: [Dog], size: Int) -> Bool {
  @roles.size == size and every dog, role in @roles {
    role == if starters.has(dog) { Role.siren } else { Role.listening }
  }
}

pub fn Trial.starter_count(self) -> Size {
  claim result == @roles.filter(role => role is :siren).size

  @roles.count(role => role == :siren)
}

pub fn Trial.dogs_with(self, role: Role) -> List<Dog> {
  all_dogs(@roles.size).filter(dog => @roles[dog] == role)
}

// Gives the dog this role, or leaves it listening if it has the role already.
pub fn Trial.toggle(edit self, dog: Dog, role: Role) {
  @roles[dog] = if @roles[dog] == role { :listening } else { role }
}
