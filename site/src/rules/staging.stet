// Who is on stage in each part of the script.
//
// A character stays on from an entrance until an exit, or else until the end of the branch that
// they entered in. That's the scene for an entrance in a scene or one of its passages, and
// otherwise the act.
import ./outline { Outline, RoleId, Section, SectionId }
import ./timing { Seconds }

// A stretch in which nobody enters or exits. It's the own time of `section`, and `path` has that
// section and those around it.
pub data Beat {
  section: SectionId,
  path: List<SectionId>,
  length: Seconds,
  on_stage: List<RoleId>,
  is_cut: Bool,
}

// `missing_entrances` has each exit by someone who never came on. They're counted as on stage for
// all of that section, since to leave them out could put their actor in two places.
pub data Staging { beats: List<Beat> = [], missing_entrances: List<(SectionId, RoleId)> = [] }

// Cut sections are followed like any others. So someone whose entrance is cut is still on for the
// passages that follow it, and someone whose exit is cut still leaves.
pub fn stage(outline: Outline) -> Staging {
  var reader = Reader {}
  for section in outline.children(none) { reader.read_through(outline, section, section.is_cut) }

  reader.staging
}

// An entrance that still holds. It lapses when `branch` ends, unless the role exits sooner.
data Stay { role: RoleId, branch: SectionId? }

type Reader { staging: Staging = Staging {}, path: List<SectionId> = [], stays: List<Stay> = [] }

fn Reader.read_through(edit self, outline: Outline, section: Section, is_cut: Bool) {
  children = outline.children(section.id)
  @path.push(section.id)
  @bring_on(outline, section)

  if section.length > 0 or children.is_empty() { @add_beat(section, is_cut) }
  for child in children { @read_through(outline, child, is_cut or child.is_cut) }

  @stays.retain(stay => stay.branch != section.id and not section.exits.has(stay.role))
  _ = @path.pop()
}

fn Reader.bring_on(edit self, outline: Outline, section: Section) {
  branch = if section.kind == :passage { section.parent } else { some(section.id) }
  for role in section.enters { @stays.push(Stay { role, branch }) }

  for role in section.exits {
    if enters_within(outline, section, role) { continue }
    if @stays.all(stay => stay.role != role) { @staging.missing_entrances.push((section.id, role)) }
    @stays.push(Stay { role, branch })
  }
}

fn Reader.add_beat(edit self, section: Section, is_cut: Bool) {
  var on_stage = List<RoleId>()
  for stay in @stays {
    if section.kind != :intermission and not on_stage.has(stay.role) { on_stage.push(stay.role) }
  }

  on_stage.sort()
  @staging.beats.push(Beat {
    section: section.id,
    path: @path,
    length: section.length,
    on_stage,
    is_cut,
  })
}

fn enters_within(outline: Outline, section: Section, role: RoleId) -> Bool {
  section.enters.has(role)
    or outline.children(section.id).any(child => enters_within(outline, child, role))
}
