// How the timeline is divided. Column 0 is the siren's, and each beat after it has the next.
import ./chorus { Chorus }

const fewest = 3

pub fn count_for(heard: Chorus) -> Int {
  // There are three at least, and any more only reach as far as the last dog to join.
  claim result == 3
    or (result > 3 and any entry in heard.entries { entry is some(at) and at == result - 1 })

  // No entry falls off the end.
  claim every entry in heard.entries { (entry else 0) < result }

  max(heard.last_beat() + 1, fewest)
}
