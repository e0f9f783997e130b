// Everything that a person chooses. All the rest is worked out from this.
import codec
import json { Json }
import ./animal { Animal, AnimalSize }
import ./drum { Drum }
import ./formats
import ./gait { Gait, Timing }
import ./named_gaits { NamedGait }

const calf_size = 60

pub table Role | label: Str {
  leader       | "Leader"
  follower     | "Follower"
}

pub data Follower { animal: Animal, size: AnimalSize, timing: Timing }

pub Follower is Json

// `animal` and `gait` are the leader's, and that gait's stride is the herd's.
pub data Design {
  animal: Animal = Animal(:stag),
  gait: Gait = NamedGait.gallop.gait(),
  drum: Drum = Drum {},
  follower: Follower? = none,
}

pub Design is Json

// The follower that a leader is given at first.
pub fn Design.calf(self) -> Follower {
  Follower { animal: Animal { ..@animal, horn_length: 0 }, size: calf_size, timing: @gait.timing() }
}

// The build that a role's controls show and change. If there's no follower, both are the leader.
pub fn Design.animal_of(self, role: Role) -> edit Animal {
  if role == :follower and edit @follower is some(follower) { follower.animal } else { @animal }
}

// The gait that a role's controls show. Its stride is always the herd's.
pub fn Design.gait_of(self, role: Role) -> Gait {
  claim result.wanted_stride == @gait.wanted_stride

  if role == :follower and @follower is some(follower) {
    follower.timing.gait(@gait.wanted_stride)
  } else {
    @gait
  }
}

pub fn Design.set_gait(edit self, role: Role, gait: Gait) {
  // The other animal is left alone, and only the leader's gait brings its stride.
  claim if role == :follower and old @follower is some(follower) {
    self == Design { ..old self, follower: Follower { ..follower, timing: gait.timing() } }
  } else {
    self == Design { ..old self, gait }
  }

  if role == :follower and edit @follower is some(follower) {
    follower.timing = gait.timing()
  } else {
    @gait = gait
  }
}

// A design as one word, which is safe in an address.
pub fn Design.code(self) -> Text { formats.to_code(codec.base64_url(json.encode(self))) }

pub fn Design.from_code(code: Str) -> Design? {
  bytes = try codec.from_base64_exact(try formats.from_code(code), codec.base64_url_safe)

  // If a damaged name were skipped, its part of the design would quietly take the default.
  json.decode_strict<Design>(bytes) catch _ { return none }
}

// One wrong character never turns a link into a link to another herd.
pub proof fn mistyped_code_never_misleads(design: Design, mistyped: Str, at: Int) {
  require 0 <= at < design.code().size
  require mistyped.size == design.code().size
  require every i in 0..mistyped.size { i == at or mistyped[i] == design.code()[i] }
  claim Design.from_code(mistyped) is none or Design.from_code(mistyped) == design

  formats.code_shows_change(codec.base64_url(json.encode(design)), mistyped, at)
}

pub proof fn code_reads_back(design: Design) { claim Design.from_code(design.code()) == design }
