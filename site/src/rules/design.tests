import ../helpers { Damage, damaged }

test "a design reads back from its code" (design: Design) {
  expect Design.from_code(design.code()) == design
}

test "a code is refused if it's cut short, or has a number that no slider gives" {
  expect Design.from_code(Design {}.code()[..40]) is none
  expect Design.from_code(codec.base64_url(`{"drum":{"slots":9}}`)) is not none
  expect Design.from_code(codec.base64_url(`{"drum":{"slots":0}}`)) is none
}

test "a code is refused if a letter of any name in it is damaged" {
  follower = each(none, some(Design {}.calf()))
  text = json.encode(Design { animal: Animal(:ram), drum: Drum { slots: 9 }, follower })
  for at, letter in text.bytes {
    if letter is not 'a'..='z' { continue }
    damaged = "{text[..at]}{Char(letter - 32)}{text[at + 1..]}"
    expect Design.from_code(codec.base64_url(damaged)) is none
  }
}

test "a code is refused if its follower has a size that no slider gives, or none" {
  text = json.encode(Design { follower: Design {}.calf() })
  sized = [`"size":50,`, `"size":100,`, `"size":49,`, `"size":101,`, `"size":60.5,`, ""].map(
    size => Design.from_code(codec.base64_url(text.replace(`"size":60,`, size)))
  )
  expect sized.map(design => design?.follower?.size) == [50, 100, none, none, none, none]
  expect sized[2..].all(design => design is none)
}

test "a code faces right unless it says otherwise, and is refused if it faces neither way" {
  drums = [`{"slots":9}`, `{"facing":"left"}`, `{"facing":"right"}`, `{"facing":"up"}`]
  designs = drums.map(drum => Design.from_code(codec.base64_url(`{"drum":` + drum + "}")))
  expect designs.map(design => design?.drum.facing) == [:right, :left, :right, none]
}

test "a design with no follower is written without a word about one" {
  expect not json.encode(Design {}).contains("follower")
}

fn expect_refused_or_same(design: Design, damage: Damage) {
  code = design.code()
  for at in 0..code.size {
    found = Design.from_code(damaged(code, at, damage))
    expect found is none or found == design
  }
}

test "a damaged code is refused, or gives the same design" (design: Design, damage: Damage) {
  expect_refused_or_same(design, damage)
}

test "the starting design's code is refused or reads the same, with any key at any place" {
  set_time_limit(120s)
  expect_refused_or_same(Design {}, :cut_short)
  expect_refused_or_same(Design {}, :left_out)
  for byte in u8(' ')..='~' {
    expect_refused_or_same(Design {}, :changed(Char(byte)))
    expect_refused_or_same(Design {}, :added(Char(byte)))
  }
}
