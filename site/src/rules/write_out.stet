// Playing a section, or the whole play, without one of its roles.
import json { Json }
import ./outline { RoleId, SectionId }

// A `section` of none is the whole play.
pub data WriteOut is Json { role: RoleId, section: SectionId? = none }

// Whether it applies to the last section in `path`, which has those around that first.
pub fn WriteOut.reaches(self, path: [SectionId]) -> Bool {
  if @section is some(id) { path.has(id) } else { true }
}

// Returns those of the cued roles who are still on stage there.
pub fn remaining(cued: [RoleId], path: [SectionId], write_outs: [WriteOut]) -> List<RoleId> {
  cued.filter(role => not write_outs.any(it => it.role == role and it.reaches(path)))
}
