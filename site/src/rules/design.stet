// Everything that a person chooses. All the rest is worked out from this.
import json { Json }
import ./animal { Animal }
import ./drum { Drum }
import ./gait { Gait }
import ./named_gaits { NamedGait }

pub data Design {
  animal: Animal = Animal(:stag),
  gait: Gait = NamedGait.gallop.gait(),
  drum: Drum = Drum {},
}

pub Design is Json
