// A slow, plain account of the brief, which shares no code with the rules that it checks.
import ./company { Role }
import ./outline { Outline, RoleId, Section, SectionId }

type Event = opens(Section) | plays(Section, is_cut: Bool) | closes(Section)

fn prompt_book(outline: Outline, parent: SectionId?, is_cut: Bool) -> List<Event> {
  var events = List<Event>()
  for section in outline.sections.filter(it => it.parent == parent) {
    inside = prompt_book(outline, section.id, is_cut or section.is_cut)
    events.push(:opens(section))
    if inside.is_empty() or section.length > 0 {
      events.push(:plays(section, is_cut or section.is_cut))
    }

    events += inside
    events.push(:closes(section))
  }

  events
}

// Follows one role through the script. Returns the length of each stretch that's played, and
// whether the role is on stage for it.
pub fn follow(outline: Outline, role: RoleId) -> List<(Int, Bool)> {
  var stretches = List<(Int, Bool)>(), is_on = false, was_on_before = Set<SectionId>()
  for event in prompt_book(outline, none, false) {
    match event {
      :opens(section) => {
        if is_on { was_on_before.add(section.id) }
        inside = prompt_book(outline, section.id, false)
        enters_later = inside.any(it => it is :opens(inner) and inner.enters.has(role))
        if section.enters.has(role) or (section.exits.has(role) and not enters_later) {
          is_on = true
        }
      }
      :plays(section, false) =>
        stretches.push((section.length, is_on and section.kind != :intermission))
      :plays(_, true) => {}
      :closes(section) => {
        ends_branch = section.kind != :passage and not was_on_before.has(section.id)
        if ends_branch or section.exits.has(role) { is_on = false }
      }
    }
  }

  stretches
}

// Walks one actor through the evening in these roles, with a stopwatch in the wings.
pub fn can_get_through(outline: Outline, roles: [Role]) -> Bool {
  tracks = roles.map(role => (role, follow(outline, role.id)))
  var wearing: RoleId? = none, time_off = 0
  for index, (length, _) in follow(outline, 0) {
    match tracks.filter(((_, track)) => track[index].1) {
      [] => time_off += length
      [(role, _)] => {
        if wearing is some(worn) and worn != role.id and time_off < role.change { return false }
        (wearing, time_off) = (role.id, 0)
      }
      else => return false
    }
  }

  true
}
