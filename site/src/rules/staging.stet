// Who is on stage in each part of the script.
//
// A character stays on from an entrance until an exit, or else until the end of the branch that
// they entered in. That's the scene for an entrance in a scene or one of its passages, and
// otherwise the act. An exit keeps them on until then, from their last entrance in its section, or
// for all of that section if they have none there.
import ./outline { Outline, RoleId, Section, SectionId }
import ./prompt_book { Mark, is_leaf }
import ./timing { Seconds }

part proofs/staging

// A stretch in which nobody enters or exits. It's the own time of `section`, and `path` has that
// section and those around it. `mark` is where it starts in the prompt book.
pub data Beat {
  section: SectionId,
  path: List<SectionId>,
  mark: Size,
  length: Seconds,
  on_stage: List<RoleId>,
  is_cut: Bool = false,
}

// `missing_entrances` has each exit by someone whom no entrance has kept on for it. They're counted
// as on stage all the same, since to leave them out could put their actor in two places.
pub data Staging { beats: List<Beat> = [], missing_entrances: List<(SectionId, RoleId)> = [] }

pub spec fn is_on_at(book: [Mark], now: Int, role: RoleId) -> Bool {
  awaits_exit(book, now, role) or has_entered(book, now, role) or has_yet_to_exit(book, now, role)
}

// The role is between an entrance and the exit that's their next cue.
spec fn awaits_exit(book: [Mark], now: Int, role: RoleId) -> Bool {
  any entrance in 0..=now {
    any exit in now + 1..book.size { are_paired(book, entrance, exit, role) }
  }
}

spec fn are_paired(book: [Mark], entrance: Int, exit: Int, role: RoleId) -> Bool {
  brings_on(book[entrance], role)
    and sends_off(book[exit], role)
    and every between in entrance + 1..exit {
      not brings_on(book[between], role) and not sends_off(book[between], role)
    }
}

// The role has made an entrance, and since then they haven't exited and its branch hasn't ended.
spec fn has_entered(book: [Mark], now: Int, role: RoleId) -> Bool {
  any entrance in 0..=now {
    brings_on(book[entrance], role) and every later in entrance + 1..=now {
      not takes_off(book[later], role, branch_of(book[entrance].section))
    }
  }
}

spec fn has_yet_to_exit(book: [Mark], now: Int, role: RoleId) -> Bool {
  any exit in now + 1..book.size { is_exit_ahead(book, now, exit, role) }
}

// The role exits there from a section that's under way now, and has no entrance before then.
spec fn is_exit_ahead(book: [Mark], now: Int, exit: Int, role: RoleId) -> Bool {
  sends_off(book[exit], role)
    and book[now].path.has(book[exit].section.id)
    and every sooner in now + 1..exit { not brings_on(book[sooner], role) }
}

spec fn brings_on(mark: Mark, role: RoleId) -> Bool {
  mark.edge == :start and mark.section.kind != :intermission and mark.section.enters.has(role)
}

spec fn sends_off(mark: Mark, role: RoleId) -> Bool {
  mark.edge == :end and mark.section.exits.has(role)
}

spec fn takes_off(mark: Mark, role: RoleId, branch: SectionId?) -> Bool {
  mark.edge == :end and (mark.section.exits.has(role) or mark.section.id == branch)
}

spec fn branch_of(section: Section) -> SectionId? {
  if section.kind == :passage { section.parent } else { some(section.id) }
}

// There's one beat for each mark that has time, in order, and it has just the people that the rule
// puts there, or nobody in an intermission.
pub spec fn follows_book(beats: [Beat], book: [Mark]) -> Bool {
  (every at, mark in book {
    if mark.has_beat {
      any beat in beats { beat.mark == at }
    }
  })
    and (every i in 1..beats.size { beats[i - 1].mark < beats[i].mark })
    and every beat in beats { beat.is_read_from(book) }
}

spec fn Beat.is_read_from(self, book: [Mark]) -> Bool {
  mark = book.get(@mark) else return false
  mark.has_beat
    and @section == mark.section.id
    and @path == mark.path
    and @length == mark.section.length
    and every role: RoleId {
      @on_stage.has(role) == (mark.section.kind != :intermission and is_on_at(book, @mark, role))
    }
}

// Cut sections are followed like any others. So someone whose entrance is cut is still on for the
// passages that follow it, and someone whose exit is cut still leaves.
pub fn stage(outline: Outline) -> Staging {
  claim prompt_book.of(outline) returns _
  claim follows_book(result.beats, prompt_book.of(outline))
  claim differ_only_in_cuts(result.beats, read_through(prompt_book.of(outline)).beats)
  claim every beat in result.beats {
    beat.is_cut == any section in outline.sections { section.is_cut and beat.path.has(section.id) }
  }

  // Nobody is on stage who has no cue at all.
  claim every beat in result.beats {
    every role in beat.on_stage { is_cued(outline, role) }
  }

  var staging = read_through(prompt_book.of(outline))
  cuts = outline.sections.filter(section => section.is_cut)
  for edit beat in staging.beats { beat.is_cut = cuts.any(cut => beat.path.has(cut.id)) }

  staging
}

// Returns those who are on stage as a section begins, or who would be if all of it is cut.
pub fn Staging.opening_of(self, section: SectionId) -> List<RoleId> {
  beats = @beats.filter(beat => beat.path.has(section))
  beats.first_where(beat => not beat.is_cut)?.on_stage else beats.first()?.on_stage else []
}

pub spec fn is_cued(outline: Outline, role: RoleId) -> Bool {
  any section in outline.sections { section.enters.has(role) or section.exits.has(role) }
}

spec fn differ_only_in_cuts(these: [Beat], those: [Beat]) -> Bool {
  these.size == those.size
    and every i, beat in these { beat == Beat { ..those[i], is_cut: beat.is_cut } }
}

// An entrance that still holds. It lapses when `branch` ends, unless the role exits sooner.
data Stay { role: RoleId, branch: SectionId? }

spec fn Stay.holds_before(self, book: [Mark], next: Int) -> Bool {
  any entrance in 0..next {
    brings_on(book[entrance], @role)
      and branch_of(book[entrance].section) == @branch
      and every later in entrance + 1..next { not takes_off(book[later], @role, @branch) }
  }
}

fn read_through(book: [Mark]) -> Staging {
  claim follows_book(result.beats, book)

  var staging = Staging {}, stays = List<Stay>()
  for at, mark in book {
    invariant every stay: Stay { stays.has(stay) == stay.holds_before(book, at) }
    invariant every beat in staging.beats { beat.mark < at and beat.is_read_from(book) }

    follow_cues(edit stays, mark)
    prove every entrance in 0..=at {
      every role: RoleId {
        stay = Stay { role, branch: branch_of(book[entrance].section) }
        stays.has(stay) == stay.holds_before(book, at + 1)
      }
    }

    prove every role: RoleId {
      stays.any(stay => stay.role == role) == has_entered(book, at, role)
    }

    if not mark.has_beat { continue }
    var on_stage = List<RoleId>()
    if mark.section.kind != :intermission {
      (entered, exits) = (stays.map(stay => stay.role), exits_ahead(book, at))
      on_stage = distinct(entered + exits.map(exit => exit.1))
      staging.missing_entrances += exits.filter(
        exit => not entered.has(exit.1) and not staging.missing_entrances.has(exit)
      )
    }

    section = mark.section
    staging.beats.push(Beat {
      section: section.id,
      path: mark.path,
      mark: at,
      length: section.length,
      on_stage,
    })
  }

  staging
}

fn follow_cues(edit stays: List<Stay>, mark: Mark) {
  claim every stay: Stay {
    stays.has(stay)
      == ((brings_on(mark, stay.role) and branch_of(mark.section) == stay.branch)
        or ((old stays).has(stay) and not takes_off(mark, stay.role, stay.branch)))
  }

  section = mark.section
  match mark.edge {
    :start => {
      branch = if section.kind == :passage { section.parent } else { some(section.id) }
      for role in entering_at(mark) { stays.push(Stay { role, branch }) }
    }
    :end => stays.retain(stay => stay.branch != section.id and not section.exits.has(stay.role))
  }
}

// The page gives an intermission no entrances, but a file could.
fn entering_at(mark: Mark) -> [RoleId] {
  if mark.edge == :start and mark.section.kind != :intermission { mark.section.enters } else { [] }
}

// Returns each exit that's still to come from a section that's under way, unless its role enters
// before then.
fn exits_ahead(book: [Mark], now: Size) -> List<(SectionId, RoleId)> {
  proved require now < book.size
  claim every role: RoleId {
    result.any(exit => exit.1 == role) == has_yet_to_exit(book, now, role)
  }

  var exits = List<(SectionId, RoleId)>()
  for at in now + 1..book.size {
    invariant every role: RoleId {
      exits.any(exit => exit.1 == role)
        == any exit in now + 1..at { is_exit_ahead(book, now, exit, role) }
    }

    section = book[at].section
    if book[at].edge == :start or not book[now].path.has(section.id) { continue }
    exits += section.exits
      .filter(role => not book[now + 1..at].any(sooner => entering_at(sooner).has(role)))
      .map(role => (section.id, role))
  }

  exits
}

fn distinct(roles: [RoleId]) -> List<RoleId> {
  claim every role: RoleId { result.has(role) == roles.has(role) }

  var found = List<RoleId>()
  for role in roles {
    if not found.has(role) { found.push(role) }
  }

  found.sorted()
}
