import ./animal { Animal }

fn numbered(number: Int) -> Design {
  Design { animal: Animal { ..Animal(:stag), bulk: number / 100, hump: number % 100 } }
}

test "a design that's replaced again moves to the end, and pushes no other out" {
  var past = Past { designs: List.filled_by(1000, numbered) }
  past.keep(numbered(1))
  expect past.designs.size == 1000
  expect past.designs[..2] == [numbered(0), numbered(2)] and past.designs.last() == numbered(1)

  past.keep(numbered(1000))
  expect past.designs.size == 1000 and past.designs[0] == numbered(2)
}
