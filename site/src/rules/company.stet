// The roles in the script, and the actors who might play them.
import json { Json }
import ./outline { RoleId }
import ./timing { Seconds }

pub type ActorId = Int

pub data Actor is Json { key id: ActorId, name: Text }

// `change` is how long it takes to get into this role from any other. The actors in `ruled_out` are
// never proposed for it. One that `is_essential` is cast ahead of any that's neither that nor
// pinned.
pub data Role is Json {
  key id: RoleId,
  name: Text,
  change: Seconds = 120,
  ruled_out: List<ActorId> = [],
  is_essential: Bool = false,
}
