test "a design reads back from its code" (design: Design) {
  expect Design.from_code(design.code()) == design
}

test "a code is refused if it's cut short, or has a number that no slider gives" {
  expect Design.from_code(Design {}.code()[..40]) is none
  expect Design.from_code(codec.base64_url(`{"drum":{"slots":9}}`)) is not none
  expect Design.from_code(codec.base64_url(`{"drum":{"slots":0}}`)) is none
}

test "a code is refused if a letter of any name in it is damaged" {
  text = json.encode(Design { animal: Animal(:ram), drum: Drum { slots: 9 } })
  for at, letter in text.bytes {
    if letter is not 'a'..='z' { continue }
    damaged = "{text[..at]}{Char(letter - 32)}{text[at + 1..]}"
    expect Design.from_code(codec.base64_url(damaged)) is none
  }
}
