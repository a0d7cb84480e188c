// The cast. A yard of six has the first six, so each dog has a letter of its own.
import ./rules/ear { Dog }

pub table Husky | title: Str | color: Literal | coat: Literal | eyes: Literal {
  aspen         | "Aspen"    | "#6fd3f7"      | "#66748c"     | "#7fd8ff"
  biscuit       | "Biscuit"  | "#ffd166"      | "#c99a62"     | "#8a5526"
  cinder        | "Cinder"   | "#ff7b72"      | "#2f3442"     | "#f0b13e"
  denali        | "Denali"   | "#b79cff"      | "#4a5063"     | "#9a6430"
  echo          | "Echo"     | "#6ee7b0"      | "#c7bba9"     | "#7fd8ff"
  fjord         | "Fjord"    | "#7f9dff"      | "#3b4a68"     | "#bfeaff"
  ginger        | "Ginger"   | "#ffa55c"      | "#b5592f"     | "#7fd8ff"
  hazel         | "Hazel"    | "#c3e36a"      | "#7a5640"     | "#c9a23c"
  inka          | "Inka"     | "#ff9bd2"      | "#20222d"     | "#7fd8ff"
  juno          | "Juno"     | "#e8e2d4"      | "#8f857f"     | "#6b4424"
}

pub fn husky(dog: Dog) -> Husky { Husky.all[dog] }

pub fn name(dog: Dog) -> Text { husky(dog).title }

pub fn initial(dog: Dog) -> Text { name(dog).first_bytes(1) }

// Such as "Aspen, Cinder and Echo".
pub fn names(dogs: [Dog]) -> Text {
  last = dogs.last() else return "nobody"
  if dogs.size == 1 { return name(last) }
  others = dogs[..dogs.size - 1].map(name).join(", ")
  "{others} and {name(last)}"
}

expect names([]) == "nobody" and names([1]) == "Biscuit"
expect names([0, 2, 4]) == "Aspen, Cinder and Echo"
