// Going from one yard to another, and starting one over.
import router
import ./game
import ./notes
import ./questions
import ./rules/wild { Pack }
import ./rules/yards { Yard }
import ./stage

pub fn go_to(yard: Yard) {
  game.open(yard)
  stage.reset()
  notes.reset()
  show_address()
}

// The address names the yard, so that it can be sent to a friend.
fn show_address() { router.replace("?yard={game.yard.key()}") }

// The page may open at the last yard, with no link to it. On the trail the address is left alone,
// so that a bookmark of it goes on leading to wherever the player has got to. A broken link is
// always replaced.
task name_first_yard {
  if game.has_broken_link or game.yard is :wild(_, _) { show_address() }
}

pub fn go_wild(pack: Pack) { go_to(:wild(pack, Random.below(yards.seed_count))) }

pub action start_over() {
  skip if running

  yard = copy game.yard
  detail = "Your trials, map and stars for {yard.title()} will be erased."
  if not await questions.ask(yard, "Start over?", detail, "Erase") { return }
  game.erase(yard)
  go_to(yard)
}
