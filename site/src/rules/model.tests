// A slow, plain account of the brief, which shares no code with the rules that it checks.
import ./company { Role }
import ./outline { Outline, RoleId, Section, SectionId }
import ./play { Cue, Play }

// Returns the sections around this one, from the outermost, and then the section itself.
fn nest_of(outline: Outline, section: Section) -> List<Section> {
  parent = outline.sections.first_where(it => it.id == section.parent) else return [section]
  nest_of(outline, parent) + [section]
}

// The time that a section has to itself.
pub data Stretch { section: Section, nest: List<Section> }

fn Stretch.is_in(self, id: SectionId) -> Bool { @nest.any(it => it.id == id) }

pub fn Stretch.is_cut(self) -> Bool { @nest.any(it => it.is_cut) }

// Returns every stretch in order, including those that are cut.
pub fn stretches_of(outline: Outline) -> List<Stretch> {
  outline.sections
    .filter(section => section.length > 0 or outline.sections.all(it => it.parent != section.id))
    .map(section => Stretch { section, nest: nest_of(outline, section) })
    .sorted_by(stretch => stretch.nest.filter_map(it => outline.sections.find(it)))
}

// Returns a role's cues in order, each with the stretch that it comes at the start or the end of.
fn cues_of(outline: Outline, role: RoleId) -> List<(Size, Cue, Section)> {
  stretches = stretches_of(outline)
  var cues = List<(Size, Cue, Section)>()
  for index, stretch in stretches {
    for section in stretch.nest {
      if stretches.get(index - 1)?.is_in(section.id) == true { continue }
      if section.enters.has(role) and section.kind != :intermission {
        cues.push((index, :entrance, section))
      }
    }

    for section in stretch.nest.reversed() {
      if stretches.get(index + 1)?.is_in(section.id) == true { continue }
      if section.exits.has(role) { cues.push((index, :exit, section)) }
    }
  }

  cues
}

// A line through the stretches from `first` to `last`, which is drawn for a cue of this section.
data Line { section: Section, first: Size, last: Size }

fn passes(lines: [Line], index: Int) -> Bool { lines.any(line => line.first <= index <= line.last) }

// Draws a line down the script from each of a role's entrances, as far as an exit or the end of its
// scene or act.
fn lines_down(outline: Outline, role: RoleId) -> List<Line> {
  stretches = stretches_of(outline)
  var lines = List<Line>()
  for section in outline.sections.filter(it => it.enters.has(role) and it.kind != :intermission) {
    branch = nest_of(outline, section).last_where(it => it.kind != :passage) else continue
    first = stretches.find_where(it => it.is_in(section.id)) else panic("it has some time")
    for last in first..stretches.size {
      ending = stretches[last].nest.filter(it => stretches.get(last + 1)?.is_in(it.id) != true)
      if ending.any(it => it.id == branch.id or it.exits.has(role)) {
        lines.push(Line { section, first, last })
        break
      }
    }
  }

  lines
}

// Draws a line up from each exit, as far as an entrance or the start of its section.
fn lines_up(outline: Outline, role: RoleId) -> List<Line> {
  (stretches, entrances) = (stretches_of(outline), lines_down(outline, role).map(it => it.first))
  var lines = List<Line>()
  for (last, cue, section) in cues_of(outline, role) {
    if cue == :entrance { continue }
    var first = last
    while not entrances.has(first) and stretches.get(first - 1)?.is_in(section.id) == true {
      first -= 1
    }

    lines.push(Line { section, first, last })
  }

  lines
}

// Draws a line to each exit from the cue before it, if that's an entrance.
fn lines_between(outline: Outline, role: RoleId) -> List<Line> {
  cues = cues_of(outline, role)
  var lines = List<Line>()
  for next in 1..cues.size {
    ((first, :entrance, _), (last, :exit, section)) = (cues[next - 1], cues[next]) else continue
    lines.push(Line { section, first, last })
  }

  lines
}

// Returns whether its cues put the role on stage in each stretch.
pub fn presence(outline: Outline, role: RoleId) -> List<Bool> {
  lines = lines_down(outline, role) + lines_up(outline, role) + lines_between(outline, role)
  stretches = stretches_of(outline)
  List.filled_by(
    stretches.size,
    index => stretches[index].section.kind != :intermission and passes(lines, index),
  )
}

// Returns the section of each exit that keeps the role on where they'd otherwise be off, and
// whether it has an entrance to keep them on from.
pub fn stray_exits(outline: Outline, role: RoleId) -> List<(SectionId, Bool)> {
  (down, between) = (lines_down(outline, role), lines_between(outline, role))
  is_on = presence(outline, role)
  var found = List<(SectionId, Bool)>()
  for up in lines_up(outline, role) {
    own = between.first_where(it => it.section == up.section)
    (line, others) = (own else up, down + between.filter(it => it != own))
    is_inside = down.any(it => nest_of(outline, it.section).has(up.section))
    for index in line.first..=line.last {
      if not is_on[index] or passes(others, index) { continue }
      found.push((up.section.id, own is not none or is_inside))
      break
    }
  }

  found
}

// Returns whether the role is on stage in each stretch, once its write-outs have been struck
// through.
pub fn presence_in(play: Play, role: RoleId) -> List<Bool> {
  var is_on = presence(play.outline, role)
  for write_out in play.write_outs.filter(it => it.role == role) {
    for index, stretch in stretches_of(play.outline) {
      if stretch.is_in(write_out.section else stretch.section.id) { is_on[index] = false }
    }
  }

  is_on
}

// Follows one role through the script. Returns the length of each stretch that's played, and
// whether the role is on stage for it.
pub fn follow(play: Play, role: RoleId) -> List<(Int, Bool)> {
  is_on = presence_in(play, role)
  var played = List<(Int, Bool)>()
  for index, stretch in stretches_of(play.outline) {
    if not stretch.is_cut() { played.push((stretch.section.length, is_on[index])) }
  }

  played
}

pub fn can_get_through(play: Play, roles: [Role]) -> Bool {
  time_to_spare(play, roles) is some(spares) and spares.all(spare => spare >= 0)
}

// Walks one actor through the evening in these roles, with a stopwatch in the wings. Returns the
// time that's left after each change, or none if they'd be on stage twice at once.
pub fn time_to_spare(play: Play, roles: [Role]) -> List<Int>? {
  tracks = roles.map(role => (role, follow(play, role.id)))
  var wearing: RoleId? = none, time_off = 0, spares = List<Int>()
  for index, (length, _) in follow(play, 0) {
    match tracks.filter(((_, track)) => track[index].1) {
      [] => time_off += length
      [(role, _)] => {
        if wearing is some(worn) and worn != role.id { spares.push(time_off - role.change) }
        (wearing, time_off) = (role.id, 0)
      }
      else => return none
    }
  }

  spares
}
