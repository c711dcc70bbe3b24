// Who is on stage in each part of the script.
//
// A character stays on from an entrance until an exit, or else until the end of the branch that
// they entered in. That's the scene for an entrance in a scene or one of its passages, and
// otherwise the act.
import ./outline { Outline, RoleId, Section, SectionId }
import ./prompt_book { Mark }
import ./timing { Seconds }

// A stretch in which nobody enters or exits. It's the own time of `section`, and `path` has that
// section and those around it. `mark` is where it starts in the prompt book.
pub data Beat {
  section: SectionId,
  path: List<SectionId>,
  mark: Size,
  length: Seconds,
  on_stage: List<RoleId>,
  is_cut: Bool = false,
}

// `missing_entrances` has each exit by someone who never came on. They're counted as on stage for
// all of that section, since to leave them out could put their actor in two places.
pub data Staging { beats: List<Beat> = [], missing_entrances: List<(SectionId, RoleId)> = [] }

// Cut sections are followed like any others. So someone whose entrance is cut is still on for the
// passages that follow it, and someone whose exit is cut still leaves.
pub fn stage(outline: Outline) -> Staging {
  var staging = read_through(prompt_book.of(outline))
  cuts = outline.sections.filter(section => section.is_cut)
  for edit beat in staging.beats { beat.is_cut = cuts.any(cut => beat.path.has(cut.id)) }

  staging
}

// An entrance that still holds. It lapses when `branch` ends, unless the role exits sooner.
data Stay { role: RoleId, branch: SectionId? }

fn read_through(book: [Mark]) -> Staging {
  var staging = Staging {}, stays = List<Stay>()
  for at, mark in book {
    for role in mark.unannounced {
      if stays.all(stay => stay.role != role) {
        staging.missing_entrances.push((mark.section.id, role))
      }
    }

    follow_cues(edit stays, mark)
    if mark.has_beat { staging.beats.push(beat_for(mark, at, stays)) }
  }

  staging
}

fn follow_cues(edit stays: List<Stay>, mark: Mark) {
  section = mark.section
  match mark.edge {
    :start => {
      branch = if section.kind == :passage { section.parent } else { some(section.id) }
      for role in section.enters + mark.unannounced { stays.push(Stay { role, branch }) }
    }
    :end => stays.retain(stay => stay.branch != section.id and not section.exits.has(stay.role))
  }
}

fn beat_for(mark: Mark, at: Size, stays: [Stay]) -> Beat {
  section = mark.section
  on_stage: List<RoleId> = if section.kind == :intermission { [] } else { roles_in(stays) }
  Beat { section: section.id, path: mark.path, mark: at, length: section.length, on_stage }
}

fn roles_in(stays: [Stay]) -> List<RoleId> {
  var roles = List<RoleId>()
  for stay in stays {
    if not roles.has(stay.role) { roles.push(stay.role) }
  }

  roles.sorted()
}
