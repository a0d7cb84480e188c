// Going from one yard to another.
import router
import ./game
import ./notes
import ./rules/casebook { Casebook }
import ./rules/wild { Pack }
import ./rules/yards { Yard }
import ./stage

pub fn go_to(yard: Yard) {
  game.open(yard)
  stage.reset()
  notes.reset()

  // The address names the yard, so that it can be sent to a friend.
  router.replace("?yard={yard.key()}")
}

pub fn go_wild(pack: Pack) { go_to(:wild(pack, Random.below(yards.seed_count))) }

pub fn start_over() {
  size = game.puzzle.size()
  game.write(book => book = Casebook(size))
  go_to(game.yard)
}
