// The phrases that the screen and the printed sheets share.
import ../rules/gait { Gait }
import ../rules/named_gaits { name_of }

pub fn gait_name(gait: Gait) -> Text {
  if name_of(gait) is some(named) { "A {named.name}" } else { "A gait of your own" }
}

pub fn flight(gait: Gait) -> Text {
  match gait.flight() {
    0 => "with a foot always on the ground"
    percent => "with all four feet in the air {percent}% of the time"
  }
}
