test "the path goes through a walk, a trot, a canter and a gallop" {
  for stop, named in path { expect gait_at(stop * 15) == named.gait() }
}

test "a footfall takes the short way round, past the end of the stride" {
  // From 75 in a walk to 0 in a trot.
  expect gait_at(9).right_fore == 90
}

test "each place on the path is found again from its gait, and has a name from the path" {
  haste = each(0..=top_haste)
  expect haste_of(gait_at(haste)) == haste
  expect name_of(gait_at(haste)) is some(named) and path.has(named)
}

test "the names come in the path's order, and none comes back" {
  var names = List<NamedGait?>()
  for haste in 0..=top_haste {
    name = name_of(gait_at(haste))
    if haste == 0 or name != name_of(gait_at(haste - 1)) { names.push(name) }
  }

  expect names == [:walk, :trot, :canter, :gallop]
}

test "a gait keeps its name whenever it starts, and whichever side leads" (
  named: NamedGait,
  delay: Landing,
) {
  var gait = named.gait()
  for foot in Foot.all { gait.set_landing(foot, (gait.landing(foot) + delay) % 100) }
  expect name_of(gait) == named
  expect name_of(mirrored(gait)) == named
}

test "footfalls like no animal's have no name" {
  expect name_of(Gait { ..NamedGait.pronk.gait(), right_fore: 50 }) is none
}
