// How each husky sounds.
import ../rules/ear { Dog }

// A dog holds `pitch`, in hertz, after sliding up for `rise` seconds from the fraction `scoop` of
// it. `rasp` is the strength of each overtone beside the one below it. The note wavers `tremor`
// times a second, by `cents`.
//
// The notes are two octaves of the A minor pentatonic scale, so any chorus makes a chord.
pub table Voice | pitch: F64 | scoop: F64 | rise: F64 | rasp: F64 | tremor: F64 | cents: F64 {
  aspen         | 440.0      | 0.7        | 0.3       | 0.25      | 5.0         | 14.0
  biscuit       | 659.3      | 0.8        | 0.12      | 0.3       | 7.5         | 34.0
  cinder        | 329.6      | 0.65       | 0.22      | 0.52      | 6.0         | 12.0
  denali        | 220.0      | 0.75       | 0.45      | 0.6       | 3.4         | 16.0
  echo          | 523.3      | 0.55       | 0.4       | 0.1       | 4.2         | 8.0
  fjord         | 261.6      | 0.85       | 0.35      | 0.42      | 2.2         | 22.0
  ginger        | 587.3      | 0.6        | 0.18      | 0.45      | 6.4         | 20.0
  hazel         | 392.0      | 0.8        | 0.26      | 0.18      | 3.0         | 40.0
  inka          | 784.0      | 0.68       | 0.15      | 0.15      | 8.5         | 18.0
  juno          | 293.7      | 0.58       | 0.5       | 0.35      | 4.6         | 26.0
}

pub fn voice(dog: Dog) -> Voice { Voice.all[dog] }
