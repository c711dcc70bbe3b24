// The outline laid flat, as a mark for the start and the end of each section, in the order that
// they come.
import ./outline { Outline, RoleId, Section, SectionId }

pub type Edge = start | end

// `path` has the sections around this one, and then itself. `has_beat` is true at the start of a
// section that has time of its own. `unannounced` has, at its start, those who exit from it and
// don't enter anywhere in it.
pub data Mark {
  edge: Edge,
  section: Section,
  path: List<SectionId>,
  has_beat: Bool = false,
  unannounced: List<RoleId> = [],
}

// The book knows nothing of cuts, so they can't alter what's read from it.
pub fn of(outline: Outline) -> List<Mark> { marks_inside(outline.uncut(), []) }

fn marks_inside(outline: Outline, around: [SectionId]) -> List<Mark> {
  parent = around.last()
  var marks = List<Mark>()
  for section in outline.sections {
    if section.parent != parent { continue }
    path = around + [section.id]
    inside = marks_inside(outline, path)
    marks.push(start_of(section, path, inside))
    marks.append(inside)
    marks.push(Mark { edge: :end, section, path })
  }

  marks
}

fn start_of(section: Section, path: [SectionId], inside: [Mark]) -> Mark {
  unannounced = section.exits.filter(
    role => not section.enters.has(role) and not inside.any(mark => mark.section.enters.has(role))
  )
  Mark {
    edge: :start,
    section,
    path,
    has_beat: section.length > 0 or inside.is_empty(),
    unannounced,
  }
}
