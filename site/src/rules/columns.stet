// How the timeline is divided. Column 0 is the siren's, and each beat after it has the next.
import ./chorus { Chorus }

const fewest = 3

pub fn count_for(heard: Chorus) -> Int { max(heard.last_beat() + 1, fewest) }
