// Who is on stage in each part of the script.
//
// A character stays on from an entrance until an exit, or else until the end of the branch that
// they entered in. That's the scene for an entrance in a scene or one of its passages, and
// otherwise the act.
import ./outline { Outline, RoleId, Section, SectionId }
import ./timing { Seconds }

// A stretch in which nobody enters or exits. It's the own time of `section`, and `path` has that
// section and those around it.
pub data Beat {
  section: SectionId,
  path: List<SectionId>,
  length: Seconds,
  on_stage: List<RoleId>,
  is_cut: Bool,
}

// `missing_entrances` has each exit by someone who never came on. They're counted as on stage for
// all of that section, since to leave them out could put their actor in two places.
pub data Staging { beats: List<Beat> = [], missing_entrances: List<(SectionId, RoleId)> = [] }

// Cut sections are followed like any others. So someone whose entrance is cut is still on for the
// passages that follow it, and someone whose exit is cut still leaves.
pub fn stage(outline: Outline) -> Staging {
  var reader = Reader {}
  for section in outline.children(none) { reader.read_through(outline, section, section.is_cut) }

  reader.staging
}

type Reader {
  staging: Staging = Staging {},
  path: List<SectionId> = [],
  on_stage: List<RoleId> = [],
}

fn Reader.read_through(edit self, outline: Outline, section: Section, is_cut: Bool) {
  already_on = copy @on_stage
  children = outline.children(section.id)
  @path.push(section.id)
  @bring_on(outline, section)

  if section.length > 0 or children.is_empty() { @add_beat(section, is_cut) }
  for child in children { @read_through(outline, child, is_cut or child.is_cut) }

  @on_stage.retain(role => not section.exits.has(role))
  if section.kind != :passage { @on_stage.retain(role => already_on.has(role)) }
  _ = @path.pop()
}

fn Reader.bring_on(edit self, outline: Outline, section: Section) {
  for role in section.enters {
    if not @on_stage.has(role) { @on_stage.push(role) }
  }

  for role in section.exits {
    if @on_stage.has(role) or enters_within(outline, section, role) { continue }
    @on_stage.push(role)
    @staging.missing_entrances.push((section.id, role))
  }
}

fn Reader.add_beat(edit self, section: Section, is_cut: Bool) {
  on_stage: List<RoleId> = if section.kind == :intermission { [] } else { @on_stage.sorted() }
  @staging.beats.push(Beat {
    section: section.id,
    path: @path,
    length: section.length,
    on_stage,
    is_cut,
  })
}

fn enters_within(outline: Outline, section: Section, role: RoleId) -> Bool {
  section.enters.has(role)
    or outline.children(section.id).any(child => enters_within(outline, child, role))
}
