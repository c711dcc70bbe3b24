// The script as the director has arranged it: acts, scenes, passages and intermissions.
import json { Json }
import ./timing { Seconds }

pub type SectionId = Int
pub type RoleId = Int

pub table Kind | label: Str     | usual_length: Seconds | home: Str {
  act          | "Act"          | 0                     | "An act can't go inside anything."
  scene        | "Scene"        | 300                   | "A scene goes in an act, or between acts."
  passage      | "Passage"      | 120                   | "A passage goes in a scene or an act."
  intermission | "Intermission" | 900                   | "An intermission goes between scenes or acts."
}

// Nothing holds its own kind or a larger one, so an outline has no loops and is at most three deep.
// A parent of none is the top of the outline.
pub fn can_hold(parent: Kind?, child: Kind) -> Bool {
  match child {
    :act => parent is none
    :scene | :intermission => parent is none or parent == :act
    :passage => parent == :act or parent == :scene
  }
}

// `length` is the section's own time, which plays before anything that's nested in it. Those in
// `enters` come on as it begins, and those in `exits` go off once all of it is over.
pub data Section is Json {
  key id: SectionId,
  kind: Kind,
  title: Text,
  parent: SectionId? = none,
  length: Seconds = 0,
  enters: List<RoleId> = [],
  exits: List<RoleId> = [],
  is_cut: Bool = false,
}

// A gap in the outline: inside `parent`, and ahead of `before`, or last if that's none.
pub data Place { parent: SectionId? = none, before: SectionId? = none }

// Sections that have the same parent play in the order of this list.
pub data Outline is Json { sections: List<Section> = [] }

// No two sections have one id, and each is at the top or in a section that can hold it.
pub spec fn Outline.is_sound(self) -> Bool {
  @has_distinct_ids() and every section in @sections { @has_home_for(section) }
}

pub spec fn Outline.has_distinct_ids(self) -> Bool {
  every j in 0..@sections.size {
    every i in 0..j { @sections[i].id != @sections[j].id }
  }
}

pub spec fn Outline.has_home_for(self, section: Section) -> Bool {
  if section.parent is none { return can_hold(none, section.kind) }
  any holder in @sections {
    holder.id == section.parent and can_hold(holder.kind, section.kind)
  }
}

// Whether the section is the one with this id, or is inside it.
pub spec fn Outline.is_within(self, section: Section, id: SectionId) -> Bool {
  section.id == id
    or section.parent == id
    or any parent in @sections { parent.id == section.parent and parent.parent == id }
}

pub fn Outline.find(self, id: SectionId) -> edit Section? { @sections[try @position_of(id)] }

fn Outline.position_of(self, id: SectionId?) -> Size? {
  @sections.find_where(section => section.id == id)
}

pub fn Outline.children(self, parent: SectionId?) -> List<Section> {
  @sections.filter(section => section.parent == parent)
}

// Whether this is a scene that has no passages, not even one that's cut.
pub fn Outline.is_undivided_scene(self, id: SectionId) -> Bool {
  @find(id)?.kind == :scene and @children(id).is_empty()
}

// Returns the section, then its parent, and so on up to the top.
pub fn Outline.lineage(self, id: SectionId?) -> List<Section> {
  section = @sections[@position_of(id) else return []]
  [section] + @lineage(section.parent)
}

// Returns the ids of the sections around this one, from the outermost, and then its own.
pub fn Outline.path_to(self, id: SectionId) -> List<SectionId> {
  @lineage(id).map(section => section.id).reversed()
}

// Whether the section is cut, or is inside one that is.
pub fn Outline.is_left_out(self, id: SectionId) -> Bool {
  @lineage(id).any(section => section.is_cut)
}

pub fn Outline.uncut(self) -> Outline {
  Outline { sections: @sections.map(section => Section { ..section, is_cut: false }) }
}

pub fn Outline.accepts(self, parent: SectionId?, kind: Kind) -> Bool {
  id = parent else return can_hold(none, kind)
  @find(id) is some(holder) and can_hold(holder.kind, kind)
}

pub fn Outline.is_well_nested(self) -> Bool {
  @sections.all(section => @accepts(section.parent, section.kind))
}

// Returns where a new section goes: inside the one that's `near` if it fits, or else as soon after
// that as it can.
pub fn Outline.place_for(self, kind: Kind, near: SectionId?) -> Place? {
  if @accepts(near, kind) { return Place { parent: near } }

  previous = try @lineage(near).first_where(section => @accepts(section.parent, kind))
  siblings = @children(previous.parent)
  index = try siblings.find_where(section => section.id == previous.id)
  Place { parent: previous.parent, before: siblings.get(index + 1)?.id }
}

// Returns the nearest other place for a section, earlier or later, which may be in another branch.
pub fn Outline.next_place(self, section: Section, is_later: Bool) -> Place? {
  places = @places_in(none, section.kind)
  here = try places.find(Place { parent: section.parent, before: section.id })

  // The places just before and just after the section are both where it is now.
  places.get(if is_later { here + 2 } else { here - 1 })
}

// Returns every place inside `parent` that takes this kind, in the order that they're played.
fn Outline.places_in(self, parent: SectionId?, kind: Kind) -> List<Place> {
  var places = List<Place>()
  is_home = @accepts(parent, kind)
  for child in @children(parent) {
    if is_home { places.push(Place { parent, before: child.id }) }
    places += @places_in(child.id, kind)
  }

  if is_home { places.push(Place { parent }) }
  places
}

// Does nothing if the section can't go there.
pub fn Outline.add(edit self, take section: Section, place: Place) {
  claim if old @is_sound() and every other in old @sections { other.id != (old section).id } {
    @is_sound()
  }

  if not @accepts(place.parent, section.kind) { return }
  position = @position_of(place.before) else @sections.size
  @sections.insert(position, Section { ..section, parent: place.parent })
}

// Moves a section with all that's in it. Does nothing if it can't go there.
pub fn Outline.move(edit self, id: SectionId, place: Place) {
  claim if old @is_sound() { @is_sound() }

  // It loses no section, and alters no other.
  claim @sections.size == old @sections.size
  claim every section in old @sections { section.id == id or @sections.has(section) }

  from = @position_of(id) else return
  if place.before == id or not @accepts(place.parent, @sections[from].kind) { return }
  section = @sections.remove(from)
  @add(section, place)
}

// Removes a section with all that's in it.
pub fn Outline.remove(edit self, id: SectionId) {
  claim if old @is_sound() { @is_sound() }
  claim if old @is_sound() {
    every section in old @sections { @sections.has(section) != (old self).is_within(section, id) }
  }

  holders = @sections.filter(section => section.id == id or section.parent == id)
  @sections.retain(section => section.id != id and holders.all(it => it.id != section.parent))
}
