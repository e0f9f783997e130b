import ../helpers { Damage, damaged }
import ./design { Design }
import ./past { Past }

test "a save reads back, with its checksum or without" (design: Design, past: Past) {
  expect from_save<Design>(to_save(design)) == design and from_save<Past>(to_save(past)) == past
  expect from_save<Design>(json.encode(design)) == design
  expect from_save<Past>(json.encode(past)) == past
}

test "a damaged save is refused, or gives the same design" (design: Design, damage: Damage) {
  save = to_save(design)
  for at in 0..save.size {
    found = from_save<Design>(damaged(save, at, damage))
    expect found is none or found == design
  }
}

test "a save with no checksum is refused if a name in it is damaged" {
  expect from_save<Design>(`{"drum":{"slots":9}}`)?.drum.slots == 9
  expect from_save<Design>(`{"drum":{"slats":9}}`) is none
}

test "a page from before there were checksums can read a save" (design: Design) {
  expect json.try_decode<Design>(to_save(design)) == design
}
