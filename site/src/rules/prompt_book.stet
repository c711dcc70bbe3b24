// The outline laid flat, as a mark for the start and the end of each section, in the order that
// they come.
import ./outline { Outline, Section, SectionId }

pub type Edge = start | end

// `path` has the sections around this one, and then itself. `has_beat` is true at the start of a
// section that has time of its own.
pub data Mark { edge: Edge, section: Section, path: List<SectionId>, has_beat: Bool = false }

// The section that's under way just before a mark, and just after it.
spec fn Mark.comes_from(self) -> SectionId? {
  if @edge == :start { @section.parent } else { some(@section.id) }
}

spec fn Mark.leads_into(self) -> SectionId? {
  if @edge == :start { some(@section.id) } else { @section.parent }
}

// A section starts inside its parent, and ends before its parent goes on.
pub spec fn is_nested_in(marks: [Mark], parent: SectionId?) -> Bool {
  (marks.size == 0
      or (marks[0].comes_from() == parent and marks[marks.size - 1].leads_into() == parent))
    and every i in 1..marks.size { marks[i - 1].leads_into() == marks[i].comes_from() }
}

// Whether this section is still under way just after the mark.
pub spec fn Mark.leaves_open(self, id: SectionId) -> Bool {
  @path.has(id) and not (@edge == :end and @section.id == id)
}

// A section is under way until its own end, and doesn't end as it starts unless it has a beat.
pub spec fn is_unbroken(marks: [Mark]) -> Bool {
  every i in 1..marks.size {
    (every id in marks[i - 1].path {
      if marks[i - 1].leaves_open(id) { marks[i].path.has(id) }
    }) and if marks[i - 1].edge == :start and marks[i].edge == :end { marks[i - 1].has_beat }
  }
}

pub spec fn ends_in(marks: [Mark], around: [SectionId]) -> Bool {
  if marks.last() is some(last) {
    last.edge == :end and last.path == around + [last.section.id]
  } else {
    true
  }
}

// A section that starts as another ends is listed after it. So those that have one parent play in
// the order listed, and none plays twice.
pub spec fn is_in_order(marks: [Mark], outline: Outline) -> Bool {
  every i in 1..marks.size {
    if marks[i - 1].edge == :end and marks[i].edge == :start {
      is_listed_after(outline, marks[i].section, marks[i - 1].section)
    }
  }
}

spec fn is_listed_after(outline: Outline, later: Section, earlier: Section) -> Bool {
  any at, section in outline.sections { section == later and outline.sections[..at].has(earlier) }
}

pub spec fn starts(marks: [Mark], section: Section) -> Bool {
  any mark in marks { mark.edge == :start and mark.section == section }
}

// Each of these is the parent of the next, and the first is at the top.
pub spec fn is_path(outline: Outline, path: [SectionId]) -> Bool {
  every i, id in path {
    any section in outline.sections { section.id == id and section.parent == path.get(i - 1) }
  }
}

pub spec fn is_leaf(outline: Outline, id: SectionId) -> Bool {
  every section in outline.sections { section.parent != id }
}

pub spec fn Mark.is_true_to(self, outline: Outline) -> Bool {
  outline.sections.has(@section)
    and is_path(outline, @path)
    and @path.last() == @section.id
    and @has_beat == (@edge == :start and (@section.length > 0 or is_leaf(outline, @section.id)))
}

// The book knows nothing of cuts, so they can't alter what's read from it.
pub fn of(outline: Outline) -> List<Mark> {
  claim is_nested_in(result, none)
  claim is_unbroken(result) and ends_in(result, [])
  claim is_in_order(result, outline.uncut())
  claim every mark in result { mark.is_true_to(outline.uncut()) }

  // No section is left out.
  claim if outline.is_sound() {
    every section in outline.sections { starts(result, Section { ..section, is_cut: false }) }
  }

  script = outline.uncut()
  book = marks_inside(script, [])

  prove if outline.is_sound() {
    every section in script.sections { script.has_home_for(section) }
  }

  prove if outline.is_sound() {
    every section in script.sections {
      if section.kind == :scene { starts(book, section) }
    }
  }

  book
}

fn marks_inside(outline: Outline, around: [SectionId]) -> List<Mark> {
  proved require is_path(outline, around)
  claim is_nested_in(result, around.last())
  claim is_unbroken(result) and ends_in(result, around)
  claim is_in_order(result, outline)
  claim if result.first() is some(first) {
    first.edge == :start and first.path == around + [first.section.id]
  }

  claim every mark in result { mark.is_true_to(outline) }
  claim result.is_empty() == every section in outline.sections { section.parent != around.last() }
  claim starts_children(outline, result, around.last())
  claim every mark in result { starts_children(outline, result, mark.section.id) }

  parent = around.last()
  var marks = List<Mark>()
  for at, section in outline.sections {
    invariant if marks.last() is some(last) { outline.sections[..at].has(last.section) }

    if section.parent != parent { continue }
    path = around + [section.id]
    inside = marks_inside(outline, path)
    has_beat = section.length > 0 or inside.is_empty()
    marks.push(Mark { edge: :start, section, path, has_beat })
    marks.append(inside)
    marks.push(Mark { edge: :end, section, path })
  }

  marks
}

spec fn starts_children(outline: Outline, marks: [Mark], parent: SectionId?) -> Bool {
  every section in outline.sections {
    if section.parent == parent { starts(marks, section) }
  }
}
