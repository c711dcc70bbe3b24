// Who is on stage in each part of the script.
//
// A character stays on from an entrance until an exit, or else until the end of the branch that
// they entered in. That's the scene for an entrance in a scene or one of its passages, and
// otherwise the act.
import ./outline { Outline, RoleId, Section, SectionId }
import ./prompt_book { Mark, is_leaf }
import ./timing { Seconds }

part proofs/staging

// A stretch in which nobody enters or exits. It's the own time of `section`, and `path` has that
// section and those around it. `mark` is where it starts in the prompt book.
pub data Beat {
  section: SectionId,
  path: List<SectionId>,
  mark: Size,
  length: Seconds,
  on_stage: List<RoleId>,
  is_cut: Bool = false,
}

// `missing_entrances` has each exit by someone who never came on. They're counted as on stage for
// all of that section, since to leave them out could put their actor in two places.
pub data Staging { beats: List<Beat> = [], missing_entrances: List<(SectionId, RoleId)> = [] }

// The brief's rule: a role is on stage if it has made an entrance that hasn't ended since.
pub spec fn is_on_at(book: [Mark], now: Int, role: RoleId) -> Bool {
  any entrance in 0..=now {
    brings_on(book[entrance], role) and every later in entrance + 1..=now {
      not takes_off(book[later], role, branch_of(book[entrance].section))
    }
  }
}

spec fn brings_on(mark: Mark, role: RoleId) -> Bool {
  mark.edge == :start and (mark.section.enters.has(role) or mark.unannounced.has(role))
}

spec fn takes_off(mark: Mark, role: RoleId, branch: SectionId?) -> Bool {
  mark.edge == :end and (mark.section.exits.has(role) or mark.section.id == branch)
}

spec fn branch_of(section: Section) -> SectionId? {
  if section.kind == :passage { section.parent } else { some(section.id) }
}

// There's one beat for each mark that has time, in order, and it has just the people that the rule
// puts there, or nobody in an intermission.
pub spec fn follows_book(beats: [Beat], book: [Mark]) -> Bool {
  (every at, mark in book {
    if mark.has_beat {
      any beat in beats { beat.mark == at }
    }
  })
    and (every i in 1..beats.size { beats[i - 1].mark < beats[i].mark })
    and every beat in beats { beat.is_read_from(book) }
}

spec fn Beat.is_read_from(self, book: [Mark]) -> Bool {
  mark = book.get(@mark) else return false
  mark.has_beat
    and @section == mark.section.id
    and @path == mark.path
    and @length == mark.section.length
    and every role: RoleId {
      @on_stage.has(role) == (mark.section.kind != :intermission and is_on_at(book, @mark, role))
    }
}

// Cut sections are followed like any others. So someone whose entrance is cut is still on for the
// passages that follow it, and someone whose exit is cut still leaves.
pub fn stage(outline: Outline) -> Staging {
  claim prompt_book.of(outline) returns _
  claim follows_book(result.beats, prompt_book.of(outline))
  claim differ_only_in_cuts(result.beats, read_through(prompt_book.of(outline)).beats)
  claim every beat in result.beats {
    beat.is_cut == any section in outline.sections { section.is_cut and beat.path.has(section.id) }
  }

  // Nobody is on stage who has no cue at all.
  claim every beat in result.beats {
    every role in beat.on_stage { is_cued(outline, role) }
  }

  var staging = read_through(prompt_book.of(outline))
  cuts = outline.sections.filter(section => section.is_cut)
  for edit beat in staging.beats { beat.is_cut = cuts.any(cut => beat.path.has(cut.id)) }

  staging
}

pub spec fn is_cued(outline: Outline, role: RoleId) -> Bool {
  any section in outline.sections { section.enters.has(role) or section.exits.has(role) }
}

spec fn differ_only_in_cuts(these: [Beat], those: [Beat]) -> Bool {
  these.size == those.size
    and every i, beat in these { beat == Beat { ..those[i], is_cut: beat.is_cut } }
}

// An entrance that still holds. It lapses when `branch` ends, unless the role exits sooner.
data Stay { role: RoleId, branch: SectionId? }

spec fn Stay.holds_before(self, book: [Mark], next: Int) -> Bool {
  any entrance in 0..next {
    brings_on(book[entrance], @role)
      and branch_of(book[entrance].section) == @branch
      and every later in entrance + 1..next { not takes_off(book[later], @role, @branch) }
  }
}

fn read_through(book: [Mark]) -> Staging {
  claim follows_book(result.beats, book)

  var staging = Staging {}, stays = List<Stay>()
  for at, mark in book {
    invariant every stay: Stay { stays.has(stay) == stay.holds_before(book, at) }
    invariant every beat in staging.beats { beat.mark < at and beat.is_read_from(book) }

    for role in mark.unannounced {
      if stays.all(stay => stay.role != role) {
        staging.missing_entrances.push((mark.section.id, role))
      }
    }

    follow_cues(edit stays, mark)
    prove every entrance in 0..=at {
      every role: RoleId {
        stay = Stay { role, branch: branch_of(book[entrance].section) }
        stays.has(stay) == stay.holds_before(book, at + 1)
      }
    }

    prove every role: RoleId {
      stays.any(stay => stay.role == role) == is_on_at(book, at, role)
    }

    if mark.has_beat { staging.beats.push(beat_for(mark, at, stays)) }
  }

  staging
}

fn follow_cues(edit stays: List<Stay>, mark: Mark) {
  claim every stay: Stay {
    stays.has(stay)
      == ((brings_on(mark, stay.role) and branch_of(mark.section) == stay.branch)
        or ((old stays).has(stay) and not takes_off(mark, stay.role, stay.branch)))
  }

  section = mark.section
  match mark.edge {
    :start => {
      branch = if section.kind == :passage { section.parent } else { some(section.id) }
      for role in section.enters + mark.unannounced { stays.push(Stay { role, branch }) }
    }
    :end => stays.retain(stay => stay.branch != section.id and not section.exits.has(stay.role))
  }
}

fn beat_for(mark: Mark, at: Size, stays: [Stay]) -> Beat {
  section = mark.section
  on_stage: List<RoleId> = if section.kind == :intermission { [] } else { roles_in(stays) }
  Beat { section: section.id, path: mark.path, mark: at, length: section.length, on_stage }
}

fn roles_in(stays: [Stay]) -> List<RoleId> {
  claim every role: RoleId { result.has(role) == stays.any(stay => stay.role == role) }

  var roles = List<RoleId>()
  for stay in stays {
    if not roles.has(stay.role) { roles.push(stay.role) }
  }

  roles.sorted()
}
