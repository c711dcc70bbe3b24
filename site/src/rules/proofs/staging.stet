// What follows for a director. These speak only of the outline and its beats, so a slip in how the
// prompt book is laid out can't hide behind them.
part of staging

pub proof fn an_intermission_is_empty(outline: Outline, section: Section) {
  require outline.is_sound() and outline.sections.has(section) and section.kind == :intermission
  require stage(outline) returns _
  claim every beat in stage(outline).beats {
    if beat.section == section.id { beat.on_stage.is_empty() }
  }

  book = prompt_book.of(outline)
  prove every other in outline.uncut().sections {
    if other.id == section.id { other.kind == :intermission }
  }

  beat = stage(outline).beats.first_where(it => it.section == section.id and it.on_stage.size > 0)
    else return
  prove beat.is_read_from(book) and book[beat.mark].is_true_to(outline.uncut())
  prove beat.on_stage.has(beat.on_stage[0])
}

// A section that has time of its own is played for that long, with everyone who enters in it. If
// nothing is nested in it, everyone who exits is there too.
pub proof fn nobody_is_missed(outline: Outline, section: Section) {
  require outline.is_sound() and outline.sections.has(section)
  require stage(outline) returns _
  require section.length > 0 or is_leaf(outline, section.id)
  claim any beat in stage(outline).beats {
    beat.section == section.id
      and beat.length == section.length
      and if section.kind != :intermission {
        (every role in section.enters { beat.on_stage.has(role) })
          and if is_leaf(outline, section.id) {
            every role in section.exits { beat.on_stage.has(role) }
          }
      }
  }

  book = prompt_book.of(outline)
  at = book.find_where(
    mark => mark.edge == :start and mark.section == Section { ..section, is_cut: false }
  ) else return
  prove every role: RoleId {
    if brings_on(book[at], role) { is_on_at(book, at, role) }
  }

  prove any beat in stage(outline).beats { beat.mark == at }
  beat = stage(outline).beats.first_where(it => it.mark == at) else return
  prove beat.is_read_from(book)

  if not is_leaf(outline, section.id) { return }
  prove at + 1 < book.size and book[at + 1].is_true_to(outline.uncut())
  prove book[at + 1].section.parent != section.id
  prove book[at + 1].edge == :end and book[at + 1].section == book[at].section
  prove every role in section.exits { is_exit_ahead(book, at, at + 1, role) }
  prove every role in section.exits { is_on_at(book, at, role) }
}

// Whoever exits from a section is there in its last beat, whatever is nested in it.
pub proof fn nobody_exits_unseen(outline: Outline, section: Section, last: Beat) {
  require outline.is_sound() and outline.sections.has(section)
  require stage(outline) returns _
  require stage(outline).beats.has(last) and last.path.has(section.id)
  require every beat in stage(outline).beats {
    beat.mark <= last.mark or not beat.path.has(section.id)
  }

  require every other in outline.sections {
    other.id != last.section or other.kind != :intermission
  }

  claim every role in section.exits { last.on_stage.has(role) }

  book = prompt_book.of(outline)
  prove last.is_read_from(book) and book[last.mark].is_true_to(outline.uncut())
  prove every later in last.mark + 1..book.size {
    not (book[later].has_beat and book[later].path.has(section.id))
  }

  exit = end_after(book, section.id, last.mark)
  prove book[exit].section.exits == section.exits
  prove every role in section.exits { is_on_at(book, last.mark, role) }
}

// Once a section has no beats left, nothing starts before it ends.
spec fn end_after(book: [Mark], id: SectionId, at: Int) -> Int {
  require prompt_book.is_unbroken(book) and prompt_book.ends_in(book, [])
  require 0 <= at < book.size and book[at].leaves_open(id)
  require every later in at + 1..book.size {
    not (book[later].has_beat and book[later].path.has(id))
  }

  claim at < result < book.size and book[result].section.id == id
  claim every later in at + 1..=result { book[later].edge == :end }

  if book[at + 1].leaves_open(id) { end_after(book, id, at + 1) } else { at + 1 }
}

// A cut takes out its own section and all that's in it, and nothing else.
pub proof fn cuts_reach_down(outline: Outline, section: Section, beat: Beat) {
  require outline.is_sound() and outline.sections.has(section)
  require stage(outline) returns _
  require stage(outline).beats.has(beat) and beat.section == section.id
  claim beat.is_cut
    == any cut in outline.sections { cut.is_cut and outline.is_within(section, cut.id) }

  (book, script, path) = (prompt_book.of(outline), outline.uncut(), beat.path)
  prove beat.is_read_from(book)
  prove book[beat.mark].is_true_to(script)
  path_is_lineage(outline, section, path)
}

proof fn path_is_lineage(outline: Outline, section: Section, path: [SectionId]) {
  require outline.is_sound() and outline.sections.has(section)
  require prompt_book.is_path(outline, path) and path.last() == section.id
  claim every id: SectionId { path.has(id) == outline.is_within(section, id) }
}

// Cutting or restoring any sections changes nothing of a beat but whether it's cut.
pub proof fn cuts_move_nobody(before: Outline, after: Outline) {
  require before.sections.size == after.sections.size
  require every i, section in after.sections {
    section == Section { ..before.sections[i], is_cut: section.is_cut }
  }

  claim differ_only_in_cuts(stage(before).beats, stage(after).beats)

  prove before.uncut() == after.uncut()
}
