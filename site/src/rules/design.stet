// Everything that a person chooses. All the rest is worked out from this.
import codec
import json { Json }
import ./animal { Animal }
import ./drum { Drum }
import ./gait { Gait }
import ./named_gaits { NamedGait }

pub data Design {
  animal: Animal = Animal(:stag),
  gait: Gait = NamedGait.gallop.gait(),
  drum: Drum = Drum {},
}

pub Design is Json

// A design as one word, which is safe in an address.
pub fn Design.code(self) -> Text { codec.base64_url(json.encode(self)) }

pub fn Design.from_code(code: Str) -> Design? {
  bytes = try codec.from_base64_exact(code, codec.base64_url_safe)

  // If a damaged name were skipped, its part of the design would quietly take the default.
  json.decode_strict<Design>(bytes) catch _ { return none }
}
