// An animal's build. Lengths are in centimeters.
import json { Json }

pub const shortest_part = 70
pub const longest_part = 160
pub type Length = Int where shortest_part <= it <= longest_part

pub const shortest_neck = 25
pub const longest_neck = 140
pub type Neck = Int where shortest_neck <= it <= longest_neck

pub const longest_horns = 100
pub type HornLength = Int where 0 <= it <= longest_horns

pub type Percent = Int where 0 <= it <= 100

// A percentage that scales the whole of a build.
pub const smallest_size = 50
pub const full_size = 100
pub type AnimalSize = Int where smallest_size <= it <= full_size

pub table Horns | label: Str {
  spears        | "Spears"
  lyre          | "Lyre"
  curl          | "Curl"
  crescent      | "Crescent"
  antlers       | "Antlers"
}

// A species gives an animal its coat, and a build to start from.
pub table Species | label: Str {
  gazelle         | "Gazelle"
  stag            | "Stag"
  ram             | "Ram"
  bison           | "Bison"
  horse           | "Horse"
  giraffe         | "Giraffe"
}

// `legs` is the length of a leg that's stretched straight, and `back` is from hips to shoulders.
pub data Animal {
  species: Species,
  legs: Length,
  back: Length,
  neck: Neck,
  bulk: Percent,
  hump: Percent,
  horns: Horns,
  horn_length: HornLength,
}

pub Animal is Json

pub fn Animal.new(species: Species) -> Animal {
  (legs, back, neck, bulk, hump, horns, horn_length) = usual_build(species)
  Animal { species, legs, back, neck, bulk, hump, horns, horn_length }
}

table usual_build(species: Species) -> (Length, Length, Neck, Percent, Percent, Horns, HornLength) {
  :gazelle => (110, 80, 48, 25, 5, :lyre, 50)
  :stag    => (120, 95, 50, 45, 15, :antlers, 70)
  :ram     => (90, 78, 34, 70, 10, :curl, 80)
  :bison   => (112, 110, 44, 100, 90, :crescent, 32)
  :horse   => (135, 112, 64, 55, 10, :spears, 0)
  :giraffe => (160, 84, 130, 35, 40, :spears, 14)
}

// Choosing a shape gives a hornless animal horns, so that the choice can be seen.
pub fn Animal.grow(edit self, horns: Horns) {
  @horns = horns
  if @horn_length == 0 { @horn_length = longest_horns / 2 }
}
