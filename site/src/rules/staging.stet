// Who is on stage in each part of the script.
//
// A character stays on from an entrance until the exit that's their next cue, however far off it
// is. Any other entrance lasts until an exit, or else until the end of the branch that it's in.
// That's the scene for an entrance in a scene or one of its passages, and otherwise the act. Any
// other exit keeps them on from their last entrance in its section, or for all of that section if
// they have none there.
import ./outline { Outline, RoleId, Section, SectionId }
import ./prompt_book { Mark, is_leaf }
import ./timing { Seconds }
import ./write_out { WriteOut }

part proofs/staging

// A stretch in which nobody enters or exits. It's the own time of `section`, and `path` has that
// section and those around it. `mark` is where it starts in the prompt book.
pub data Beat {
  section: SectionId,
  path: List<SectionId>,
  mark: Size,
  length: Seconds,
  on_stage: List<RoleId>,
  is_cut: Bool = false,
}

// An exit that keeps its role on when they'd otherwise be off, so that a cue may have been
// forgotten. If it `has_entrance` they stay on from that, and otherwise for all of its section.
pub data StrayExit { section: SectionId, role: RoleId, has_entrance: Bool }

pub data Staging { beats: List<Beat>, stray_exits: List<StrayExit> }

pub spec fn is_on_at(book: [Mark], now: Int, role: RoleId) -> Bool {
  awaits_exit(book, now, role) or has_entered(book, now, role) or has_yet_to_exit(book, now, role)
}

// The role is between an entrance and the exit that's their next cue.
spec fn awaits_exit(book: [Mark], now: Int, role: RoleId) -> Bool {
  any entrance in 0..=now {
    any exit in now + 1..book.size { are_paired(book, entrance, exit, role) }
  }
}

spec fn are_paired(book: [Mark], entrance: Int, exit: Int, role: RoleId) -> Bool {
  brings_on(book[entrance], role)
    and sends_off(book[exit], role)
    and every between in entrance + 1..exit {
      not brings_on(book[between], role) and not sends_off(book[between], role)
    }
}

// The role has made an entrance, and since then they haven't exited and its branch hasn't ended.
spec fn has_entered(book: [Mark], now: Int, role: RoleId) -> Bool {
  any entrance in 0..=now {
    brings_on(book[entrance], role) and every later in entrance + 1..=now {
      not takes_off(book[later], role, branch_of(book[entrance].section))
    }
  }
}

spec fn has_yet_to_exit(book: [Mark], now: Int, role: RoleId) -> Bool {
  any exit in now + 1..book.size { is_exit_ahead(book, now, exit, role) }
}

// The role exits there from a section that's under way now, and has no entrance before then.
spec fn is_exit_ahead(book: [Mark], now: Int, exit: Int, role: RoleId) -> Bool {
  sends_off(book[exit], role)
    and book[now].path.has(book[exit].section.id)
    and every sooner in now + 1..exit { not brings_on(book[sooner], role) }
}

spec fn brings_on(mark: Mark, role: RoleId) -> Bool {
  mark.edge == :start and mark.section.kind != :intermission and mark.section.enters.has(role)
}

spec fn sends_off(mark: Mark, role: RoleId) -> Bool {
  mark.edge == :end and mark.section.exits.has(role)
}

spec fn takes_off(mark: Mark, role: RoleId, branch: SectionId?) -> Bool {
  mark.edge == :end and (mark.section.exits.has(role) or mark.section.id == branch)
}

spec fn branch_of(section: Section) -> SectionId? {
  if section.kind == :passage { section.parent } else { some(section.id) }
}

// There's one beat for each mark that has time, in order, and it has just the people that the rule
// puts there, or nobody in an intermission.
pub spec fn follows_book(beats: [Beat], book: [Mark]) -> Bool {
  (every at, mark in book {
    if mark.has_beat {
      any beat in beats { beat.mark == at }
    }
  })
    and (every i in 1..beats.size { beats[i - 1].mark < beats[i].mark })
    and every beat in beats { beat.is_read_from(book) }
}

spec fn Beat.is_read_from(self, book: [Mark]) -> Bool {
  mark = book.get(@mark) else return false
  mark.has_beat
    and @section == mark.section.id
    and @path == mark.path
    and @length == mark.section.length
    and every role: RoleId {
      @on_stage.has(role) == (mark.section.kind != :intermission and is_on_at(book, @mark, role))
    }
}

// Cut sections are followed like any others. So someone whose entrance is cut is still on for the
// passages that follow it, and someone whose exit is cut still leaves.
pub fn stage(outline: Outline) -> Staging {
  claim prompt_book.of(outline) returns _
  claim follows_book(result.beats, prompt_book.of(outline))
  claim differ_only_in_cuts(result.beats, read_through(prompt_book.of(outline)).beats)
  claim every beat in result.beats {
    beat.is_cut == any section in outline.sections { section.is_cut and beat.path.has(section.id) }
  }

  // Nobody is on stage who has no cue at all.
  claim every beat in result.beats {
    every role in beat.on_stage { is_cued(outline, role) }
  }

  var staging = read_through(prompt_book.of(outline))
  prove every beat in staging.beats {
    every role in beat.on_stage { is_cued(outline, role) }
  } by {
    only_the_cued_are_on(outline, prompt_book.of(outline), beat)
  }

  cuts = outline.sections.filter(section => section.is_cut)
  for edit beat in staging.beats { beat.is_cut = cuts.any(cut => beat.path.has(cut.id)) }

  staging
}

// Returns those who are on stage as a section begins, or who would be if all of it is cut.
pub fn Staging.opening_of(self, section: SectionId, write_outs: [WriteOut]) -> List<RoleId> {
  first = @beats_of(section).first() else return []
  write_out.remaining(first.on_stage, first.path, write_outs)
}

// The same, for any point in the section.
pub fn Staging.cast_of(self, section: SectionId, write_outs: [WriteOut]) -> List<RoleId> {
  distinct(@beats_of(section).flat_map(it => write_out.remaining(it.on_stage, it.path, write_outs)))
}

fn Staging.beats_of(self, section: SectionId) -> List<Beat> {
  beats = @beats.filter(beat => beat.path.has(section))
  if beats.all(beat => beat.is_cut) { beats } else { beats.filter(beat => not beat.is_cut) }
}

pub spec fn is_cued(outline: Outline, role: RoleId) -> Bool {
  any section in outline.sections { section.enters.has(role) or section.exits.has(role) }
}

proof fn only_the_cued_are_on(outline: Outline, book: [Mark], beat: Beat) {
  require beat.is_read_from(book)
  require every mark in book { outline.uncut().sections.has(mark.section) }
  claim every role in beat.on_stage { is_cued(outline, role) }
}

spec fn differ_only_in_cuts(these: [Beat], those: [Beat]) -> Bool {
  these.size == those.size
    and every i, beat in these { beat == Beat { ..those[i], is_cut: beat.is_cut } }
}

// An entrance whose branch is still under way, and whose role hasn't exited since.
data Stay { role: RoleId, branch: SectionId? }

spec fn Stay.holds_before(self, book: [Mark], next: Int) -> Bool {
  any entrance in 0..next {
    brings_on(book[entrance], @role)
      and branch_of(book[entrance].section) == @branch
      and every later in entrance + 1..next { not takes_off(book[later], @role, @branch) }
  }
}

fn read_through(book: [Mark]) -> Staging {
  claim follows_book(result.beats, book)

  var beats = List<Beat>(), stays = List<Stay>(), strays = Set<Exit>()
  exits = exits_in(book)
  for at, mark in book {
    invariant every stay: Stay { stays.has(stay) == stay.holds_before(book, at) }
    invariant every beat in beats { beat.mark < at and beat.is_read_from(book) }

    follow_cues(edit stays, mark)
    prove every stay: Stay { stays.has(stay) == stay.holds_before(book, at + 1) }
    proof stays_have_entered(stays, book, at)

    if not mark.has_beat { continue }
    var on_stage = List<RoleId>()
    if mark.section.kind != :intermission {
      on_stage = stays.map(stay => stay.role)
      ahead = exits.filter(exit => exit.is_ahead_at(at))
      keep_on(edit on_stage, edit strays, ahead.filter(exit => exit.is_paired))
      keep_on(edit on_stage, edit strays, ahead.filter(exit => mark.path.has(exit.section)))
    }

    section = mark.section
    beats.push(Beat {
      section: section.id,
      path: mark.path,
      mark: at,
      length: section.length,
      on_stage: distinct(on_stage),
    })
  }

  in_order = strays.keys().sorted_by(exit => exit.mark)
  Staging { beats, stray_exits: in_order.map(exit => exit.as_stray(book)) }
}

proof fn stays_have_entered(stays: [Stay], book: [Mark], now: Size) {
  require now < book.size
  require every stay: Stay { stays.has(stay) == stay.holds_before(book, now + 1) }
  claim every role: RoleId {
    stays.any(stay => stay.role == role) == has_entered(book, now, role)
  }

  prove every entrance in 0..=now {
    every role: RoleId {
      stay = Stay { role, branch: branch_of(book[entrance].section) }
      stays.has(stay) == stay.holds_before(book, now + 1)
    }
  }
}

// Brings on the role of each exit, and notes the exits whose roles weren't on already.
fn keep_on(edit on_stage: List<RoleId>, edit strays: Set<Exit>, exits: [Exit]) {
  claim every role: RoleId {
    on_stage.has(role) == ((old on_stage).has(role) or exits.any(exit => exit.role == role))
  }

  needed = exits.filter(exit => not on_stage.has(exit.role))
  for exit in needed { strays.add(exit) }
  on_stage += needed.map(exit => exit.role)
}

fn follow_cues(edit stays: List<Stay>, mark: Mark) {
  claim every stay: Stay {
    stays.has(stay)
      == ((brings_on(mark, stay.role) and branch_of(mark.section) == stay.branch)
        or ((old stays).has(stay) and not takes_off(mark, stay.role, stay.branch)))
  }

  section = mark.section
  match mark.edge {
    :start => {
      branch = if section.kind == :passage { section.parent } else { some(section.id) }
      for role in entering_at(mark) { stays.push(Stay { role, branch }) }
    }
    :end => stays.retain(stay => stay.branch != section.id and not section.exits.has(stay.role))
  }
}

// The page gives an intermission no entrances, but a file could.
fn entering_at(mark: Mark) -> [RoleId] {
  if mark.edge == :start and mark.section.kind != :intermission { mark.section.enters } else { [] }
}

// An exit at `mark` in the prompt book. `entrance` is the mark of its role's last entrance before
// that, and `is_paired` is true if they've had no other exit since.
data Exit { section: SectionId, role: RoleId, mark: Size, entrance: Size?, is_paired: Bool }

fn exits_in(book: [Mark]) -> List<Exit> {
  claim every now in 0..book.size {
    every role: RoleId {
      result.any(exit => exit.role == role and exit.is_ahead_at(now) and exit.is_paired)
          == awaits_exit(book, now, role)
        and result.any(
          exit => exit.role == role and exit.is_ahead_at(now) and book[now].path.has(exit.section)
        ) == has_yet_to_exit(book, now, role)
    }
  }

  var exits = List<Exit>()
  for at, mark in book {
    invariant every exit in exits { exit.is_read_from(book) }
    invariant every earlier in 0..at {
      every role: RoleId {
        if sends_off(book[earlier], role) {
          any exit in exits { exit.mark == earlier and exit.role == role }
        }
      }
    }

    exits += exiting_at(mark).map(role => exit_at(book, at, role))
  }

  exits
}

fn exit_at(book: [Mark], mark: Size, role: RoleId) -> Exit {
  proved require mark < book.size and sends_off(book[mark], role)
  claim result.mark == mark and result.role == role and result.is_read_from(book)

  entrance = book[..mark].find_last_where(it => entering_at(it).has(role))
  is_paired = entrance is some(at) and not book[at + 1..mark].any(it => exiting_at(it).has(role))
  Exit { section: book[mark].section.id, role, mark, entrance, is_paired }
}

spec fn Exit.is_read_from(self, book: [Mark]) -> Bool {
  @mark < book.size
    and sends_off(book[@mark], @role)
    and @section == book[@mark].section.id
    and (if @entrance is some(at) { at < @mark and brings_on(book[at], @role) })
    and (every later in (@entrance else -1) + 1..@mark { not brings_on(book[later], @role) })
    and @is_paired == (@entrance is some(at) and are_paired(book, at, @mark, @role))
}

// Whether it's still to come, with no entrance of its role before then.
fn Exit.is_ahead_at(self, now: Int) -> Bool { (@entrance else 0) <= now < @mark }

fn Exit.as_stray(self, book: [Mark]) -> StrayExit {
  is_inside = @entrance is some(at) and book.get(at)?.path.has(@section) == true
  StrayExit { section: @section, role: @role, has_entrance: @is_paired or is_inside }
}

fn exiting_at(mark: Mark) -> [RoleId] {
  if mark.edge == :end { mark.section.exits } else { [] }
}

fn distinct(roles: [RoleId]) -> List<RoleId> {
  claim every role: RoleId { result.has(role) == roles.has(role) }

  var found = List<RoleId>()
  for role in roles {
    if not found.has(role) { found.push(role) }
  }

  found.sorted()
}
