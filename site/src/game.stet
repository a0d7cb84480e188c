// The yard that's open, and the trial that's being set up in it.
import ./rules/ear { Dog, all_dogs }
import ./rules/trial { Role, Trial }
import ./rules/yards { Yard }

pub var yard = Yard.trail(:first_snow)
pub live puzzle = @yard.puzzle()
pub live dogs = all_dogs(@puzzle.size())

pub var setup = Trial.quiet(@puzzle.size())

pub fn toggle_role(dog: Dog, role: Role) { @setup.toggle(dog, role) }
