// The phrases that the screen and the printed sheets share.
import ../rules/drum { Drum }
import ../rules/gait { Gait }
import ../rules/named_gaits { name_of }

pub fn gait_name(gait: Gait) -> Text {
  if name_of(gait) is some(named) { "A {named.name}" } else { "A gait of your own" }
}

pub fn flight(gait: Gait) -> Text {
  match gait.flight() {
    0 => "with a foot always on the ground"
    percent => "with all four feet in the air {percent}% of the time"
  }
}

// To the nearest millimeter, as in "72 cm" or "52.5 cm".
pub fn length(centimeters: F64) -> Text { "{centimeters.to_fixed(1)} cm".replace(".0", "") }

pub fn assembly(drum: Drum) -> List<Text> {
  [
    "Cut out every piece along its solid line, and then the {drum.slots} slots.",
    "Glue the wall's three pieces into a ring, with the printed side out and each tab just hidden.",
    "Fold the teeth in along the dashes, and glue them under the base.",
    "Glue the strip's three pieces into a ring, with the herd facing in, and stand it in the drum.",
    "Push a pin down through the middle of the base, through a bead, and into a cork.",
    "Under a bright lamp, spin it {drum.spin.name} about once a second, and look through the slots.",
    "Keep your eye about 5 cm from the slots. From further off, the animals look narrower.",
  ]
}
