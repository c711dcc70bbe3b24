// A slow, plain account of the brief, which shares no code with the rules that it checks.
import ./company { Role }
import ./outline { Outline, RoleId, Section, SectionId }
import ./play { Cue }

// Returns the sections around this one, from the outermost, and then the section itself.
fn nest_of(outline: Outline, section: Section) -> List<Section> {
  parent = outline.sections.first_where(it => it.id == section.parent) else return [section]
  nest_of(outline, parent) + [section]
}

// The time that a section has to itself.
pub data Stretch { section: Section, nest: List<Section> }

fn Stretch.is_in(self, id: SectionId) -> Bool { @nest.any(it => it.id == id) }

pub fn Stretch.is_cut(self) -> Bool { @nest.any(it => it.is_cut) }

// Returns every stretch in order, including those that are cut.
pub fn stretches_of(outline: Outline) -> List<Stretch> {
  outline.sections
    .filter(section => section.length > 0 or outline.sections.all(it => it.parent != section.id))
    .map(section => Stretch { section, nest: nest_of(outline, section) })
    .sorted_by(stretch => stretch.nest.filter_map(it => outline.sections.find(it)))
}

// Returns a role's cues in order, each with the stretch that it comes at the start or the end of.
pub fn cues_of(outline: Outline, role: RoleId) -> List<(Size, Cue, Section)> {
  stretches = stretches_of(outline)
  var cues = List<(Size, Cue, Section)>()
  for index, stretch in stretches {
    for section in stretch.nest {
      if stretches.get(index - 1)?.is_in(section.id) == true { continue }
      if section.enters.has(role) and section.kind != :intermission {
        cues.push((index, :entrance, section))
      }
    }

    for section in stretch.nest.reversed() {
      if stretches.get(index + 1)?.is_in(section.id) == true { continue }
      if section.exits.has(role) { cues.push((index, :exit, section)) }
    }
  }

  cues
}

// Draws a line down the script from each of a role's entrances, one up from each of its exits, and
// one from an entrance to an exit that comes next. Returns whether one passes through each stretch.
pub fn presence(outline: Outline, role: RoleId) -> List<Bool> {
  stretches = stretches_of(outline)
  var is_on = List.filled(stretches.size, false), entrances = List<Size>()
  for section in outline.sections.filter(it => it.enters.has(role) and it.kind != :intermission) {
    branch = nest_of(outline, section).last_where(it => it.kind != :passage) else continue
    start = stretches.find_where(it => it.is_in(section.id)) else panic("it has some time")
    entrances.push(start)
    for index in start..stretches.size {
      if stretches[index].section.kind != :intermission { is_on[index] = true }
      ending = stretches[index].nest.filter(it => stretches.get(index + 1)?.is_in(it.id) != true)
      if ending.any(it => it.id == branch.id or it.exits.has(role)) { break }
    }
  }

  for section in outline.sections.filter(it => it.exits.has(role)) {
    for index, stretch in reverse stretches {
      if not stretch.is_in(section.id) { continue }
      if stretch.section.kind != :intermission { is_on[index] = true }
      if entrances.has(index) { break }
    }
  }

  cues = cues_of(outline, role)
  for next in 1..cues.size {
    ((from, :entrance, _), (to, :exit, _)) = (cues[next - 1], cues[next]) else continue
    for index in from..=to { is_on[index] = stretches[index].section.kind != :intermission }
  }

  is_on
}

// Follows one role through the script. Returns the length of each stretch that's played, and
// whether the role is on stage for it.
pub fn follow(outline: Outline, role: RoleId) -> List<(Int, Bool)> {
  is_on = presence(outline, role)
  var played = List<(Int, Bool)>()
  for index, stretch in stretches_of(outline) {
    if not stretch.is_cut() { played.push((stretch.section.length, is_on[index])) }
  }

  played
}

pub fn can_get_through(outline: Outline, roles: [Role]) -> Bool {
  time_to_spare(outline, roles) is some(spares) and spares.all(spare => spare >= 0)
}

// Walks one actor through the evening in these roles, with a stopwatch in the wings. Returns the
// time that's left after each change, or none if they'd be on stage twice at once.
pub fn time_to_spare(outline: Outline, roles: [Role]) -> List<Int>? {
  tracks = roles.map(role => (role, follow(outline, role.id)))
  var wearing: RoleId? = none, time_off = 0, spares = List<Int>()
  for index, (length, _) in follow(outline, 0) {
    match tracks.filter(((_, track)) => track[index].1) {
      [] => time_off += length
      [(role, _)] => {
        if wearing is some(worn) and worn != role.id { spares.push(time_off - role.change) }
        (wearing, time_off) = (role.id, 0)
      }
      else => return none
    }
  }

  spares
}
