// Finds the rescues by making every move, and walking an actor through each evening that results.
// It uses the model, and nothing of rescue.stet.
import ./company { Role }
import ./model
import ./outline { Outline, RoleId, Section, SectionId }
import ./play { Play }

pub type Pairs = List<(RoleId, RoleId)>

// `start` is when the section would begin.
pub data Finding { section: SectionId, start: Int, gained: Pairs }

pub fn rescues_in(play: Play) -> Set<Finding> {
  was_workable = workable_pairs(play)
  var found = Set<Finding>()
  for section in play.outline.sections.filter(it => it.kind is :scene | :intermission) {
    if start_of(play.outline, section.id) is none { continue }
    for outline in rearrangements(play.outline, section) {
      moved = Play { ..play, outline }
      start = start_of(outline, section.id) else continue
      if not may_suggest(play, moved) { continue }
      gained = workable_pairs(moved).filter(pair => not was_workable.has(pair))
      if not gained.is_empty() { found.add(Finding { section: section.id, start, gained }) }
    }
  }

  found
}

fn rearrangements(outline: Outline, section: Section) -> List<Outline> {
  others = outline.sections.filter(it => it.id != section.id)
  has_loose_scene =
    outline.sections.any(it => it.kind == :scene and it.parent is none and not it.is_cut)
  var parents = others.filter(it => it.kind == :act).map(act => some(act.id))
  if section.kind == :intermission or has_loose_scene { parents.push(none) }

  var outlines = List<Outline>()
  for parent in parents {
    for at in 0..=others.size {
      if others.get(at) is some(next) and next.parent != parent { continue }
      outlines.push(Outline {
        sections: others[..at] + [Section { ..section, parent }] + others[at..],
      })
    }
  }

  outlines
}

// A move has to keep the pins and who is in what, and mustn't strand an intermission.
pub fn may_suggest(play: Play, moved: Play) -> Bool {
  (before, after) = (rhythm(play.outline), rhythm(moved.outline))
  ["[-", "-]", "--"].all(fault => occurrences(after, fault) <= occurrences(before, fault))
    and play.roles.all(role => sections_with(moved, role) == sections_with(play, role))
    and play.actors.all(
      actor => model.can_get_through(
        moved,
        play.roles.filter(it => play.pins.get(it.id) == actor.id),
      )
    )
}

// Returns "[xx-x]" for two scenes, an intermission and a scene. It skips a scene of no length.
fn rhythm(outline: Outline) -> Text {
  played = model.stretches_of(outline).filter(it => not it.is_cut()).map(it => it.section)
  marks = played
    .filter(it => it.length > 0 or it.kind == :intermission)
    .map(it => if it.kind == :intermission { "-" } else { "x" })
  "[{marks.join("")}]"
}

fn occurrences(text: Str, pair: Str) -> Int {
  List.filled_by(text.size - 1, at => text.bytes[at..at + 2] == pair.bytes).count(it => it)
}

fn sections_with(play: Play, role: Role) -> Set<SectionId> {
  is_on = model.presence_in(play, role.id)
  var found = Set<SectionId>()
  for index, stretch in model.stretches_of(play.outline) {
    if is_on[index] and not stretch.is_cut() { found.add(stretch.section.id) }
  }

  found
}

pub fn start_of(outline: Outline, section: SectionId) -> Int? {
  played = model.stretches_of(outline).filter(it => not it.is_cut())
  first = try played.find_where(stretch => stretch.nest.any(it => it.id == section))
  played[..first].sum(stretch => stretch.section.length)
}

pub fn workable_pairs(play: Play) -> Pairs {
  var pairs = Pairs()
  for index, second in play.roles {
    for first in play.roles[..index] {
      if model.can_get_through(play, [first, second]) { pairs.push((first.id, second.id)) }
    }
  }

  pairs
}
