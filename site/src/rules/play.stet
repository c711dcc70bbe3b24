// All that the director has entered, and the edits that can be made to it.
import json { Json }
import unicode
import ./company { Actor, ActorId, Role }
import ./outline { Kind, Outline, Place, RoleId, Section, SectionId }
import ./prompt_book
import ./running_order { RunningOrder }
import ./staging
import ./timing { Seconds }
import ./write_out { WriteOut }

part proofs/play

// A change is marked as tight if it has less than `margin` to spare. `proposal` is the latest
// casting, which is kept so that a small edit doesn't reshuffle the company.
pub data Play is Json {
  title: Text = "Untitled play",
  outline: Outline,
  roles: List<Role> = [],
  actors: List<Actor> = [],
  pins: Map<RoleId, ActorId> = Map(),
  write_outs: List<WriteOut> = [],
  proposal: Map<RoleId, ActorId> = Map(),
  margin: Seconds = 60,
  next_id: Int = 1,
}

// Each id stands for one thing, and whatever a cue, a pin or a write-out names is in the play.
pub spec fn Play.is_sound(self) -> Bool {
  @outline.is_sound()
    and @has_distinct_ids()
    and @has_issued_ids()
    and @has_known_cues()
    and @has_known_pins()
    and @has_known_write_outs()
}

spec fn Play.has_distinct_ids(self) -> Bool {
  (every j in 0..@roles.size {
    every i in 0..j { @roles[i].id != @roles[j].id }
  })
    and (every j in 0..@actors.size {
      every i in 0..j { @actors[i].id != @actors[j].id }
    })
    and @keeps_kinds_apart()
}

// A save with a blank name is refused.
spec fn Play.has_names(self) -> Bool {
  (every role in @roles { not role.name.is_blank() })
    and every actor in @actors { not actor.name.is_blank() }
}

// No role is listed twice in a section's entrances, or in its exits.
pub spec fn Play.has_single_cues(self) -> Bool {
  every section in @outline.sections {
    has_no_repeats(section.enters) and has_no_repeats(section.exits)
  }
}

spec fn has_no_repeats(ids: [Int]) -> Bool {
  every j in 0..ids.size {
    every i in 0..j { ids[i] != ids[j] }
  }
}

// Checks a play that has come from outside.
pub fn Play.passes_checks(self) -> Bool {
  claim result == @is_sound()

  @outline.is_well_nested()
    and @has_issued_ids()
    and @has_known_cues()
    and @has_known_pins()
    and @has_known_write_outs()
    and are_distinct(@outline.sections.map(it => it.id))
    and are_distinct(@roles.map(it => it.id))
    and are_distinct(@actors.map(it => it.id))
    and @keeps_kinds_apart()
}

fn are_distinct(ids: [Int]) -> Bool {
  claim result == has_no_repeats(ids)

  var seen = Set<Int>()
  for at, id in ids {
    invariant every other: Int { seen.has(other) == ids[..at].has(other) }

    if seen.has(id) { return false }
    seen.add(id)
  }

  true
}

fn Play.keeps_kinds_apart(self) -> Bool {
  @roles.all(role => not @has_actor(role.id))
    and @outline.sections.all(section => not @has_role(section.id) and not @has_actor(section.id))
}

fn Play.has_issued_ids(self) -> Bool {
  @next_id > 0
    and @outline.sections.all(section => 0 < section.id < @next_id)
    and @roles.all(role => 0 < role.id < @next_id)
    and @actors.all(actor => 0 < actor.id < @next_id)
}

fn Play.has_known_cues(self) -> Bool {
  @outline.sections.all(
    section => section.enters.all(role => @has_role(role))
      and section.exits.all(role => @has_role(role))
  )
}

fn Play.has_known_pins(self) -> Bool {
  @pins.all((role, actor) => @has_role(role) and @has_actor(actor))
}

fn Play.has_known_write_outs(self) -> Bool { @write_outs.all(it => @has_all_named_in(it)) }

fn Play.has_all_named_in(self, write_out: WriteOut) -> Bool {
  @has_role(write_out.role)
    and (write_out.section is none or @outline.sections.any(it => it.id == write_out.section))
}

pub fn Play.has_role(self, id: Int) -> Bool { @roles.any(role => role.id == id) }

pub fn Play.has_actor(self, id: Int) -> Bool { @actors.any(actor => actor.id == id) }

// The evening that's left after the cuts and the write-outs.
pub fn Play.running_order(self) -> RunningOrder {
  claim result.is_left_of(RunningOrder.of(@outline), @write_outs)
  claim every slot in result.slots {
    every role in slot.beat.on_stage { staging.is_cued(@outline, role) }
  }

  RunningOrder.of(@outline).without(@write_outs)
}

// Those of the whole play come first. A section's come before those of what's in it, even if it's
// cut, and are in the order of the roles.
pub fn Play.in_running_order(self, write_outs: [WriteOut]) -> List<WriteOut> {
  if write_outs.is_empty() { return [] }

  book = prompt_book.of(@outline)
  write_outs.sorted_by(
    it => (
      book.find_where(mark => mark.section.id == it.section) else -1,
      @roles.find_where(role => role.id == it.role) else panic("a write-out names a role"),
    )
  )
}

pub type Cue = entrance | exit

pub type Edit =
  | set_title(Text)
  | set_margin(Seconds)
  | add_section(Kind, Place)
  | change_section(SectionId, SectionEdit)
  | set_cues(SectionId, Cue, names: List<Text>)
  | move_section(SectionId, Place)
  | remove_section(SectionId)
  | add_role(Text)
  | change_role(RoleId, RoleEdit)
  | remove_role(RoleId)
  | add_actor(Text)
  | rename_actor(ActorId, Text)
  | remove_actor(ActorId)
  | set_pin(RoleId, ActorId?)
  | write_out(WriteOut)
  | restore(WriteOut)
  | forget_proposal

pub type SectionEdit = title(Text) | length(Seconds) | is_cut(Bool)
pub type RoleEdit = name(Text) | change(Seconds) | is_ruled_out(ActorId, Bool) | is_essential(Bool)

// An edit does nothing if what it's about has gone, as it may have in another tab. A role or an
// actor has to be unpinned before it can be removed.
pub fn Play.apply(edit self, change: Edit) {
  // A pin is altered only by an edit that sets that very pin.
  claim every role: RoleId {
    @pins.get(role) == (old @pins).get(role) or (change is :set_pin(named, _) and named == role)
  }

  // That edit does what it says, so long as the role and the actor are in the play.
  claim if change is :set_pin(role, none) { not @pins.has(role) }
  claim if change is :set_pin(role, some(actor)) and @has_role(role) and @has_actor(actor) {
    @pins.get(role) == actor
  }

  // Writing out adds that one write-out and restoring takes it away, and neither does anything
  // else.
  claim if change is :write_out(_) | :restore(_) {
    identical(self, Play { ..old self, write_outs: @write_outs })
  }

  claim if change is :write_out(added) and @has_all_named_in(added) {
    every it: WriteOut {
      @write_outs.has(it) == ((old @write_outs).has(it) or it == added)
    }
  }

  claim if change is :restore(removed) {
    @write_outs == old @write_outs.filter(it => it != removed)
  }

  // Otherwise a write-out lasts for just as long as its role and its section do.
  claim if old @is_sound() and change is not :write_out(_) | :restore(_) {
    every it: WriteOut {
      @write_outs.has(it) == ((old @write_outs).has(it) and @has_all_named_in(it))
    }
  }

  claim if old @is_sound() { @is_sound() }
  claim if old @has_names() { @has_names() }
  claim if old @has_single_cues() { @has_single_cues() }

  match change {
    :set_title(title) => @title = title
    :set_margin(margin) => @margin = margin
    :add_section(kind, place) => @add_section(kind, place)
    :change_section(id, detail) => @change_section(id, detail)
    :set_cues(id, cue, names) => @set_cues(id, cue, names)
    :move_section(id, place) => @outline.move(id, place)
    :remove_section(id) => @remove_section(id)
    :add_role(name) => _ = @find_or_add_role(name)
    :change_role(id, detail) => @change_role(id, detail)
    :remove_role(id) => @remove_role(id)
    :add_actor(name) => @add_actor(name)
    :rename_actor(id, name) => @rename_actor(id, name)
    :remove_actor(id) => @remove_actor(id)
    :set_pin(role, none) => _ = @pins.swap_remove(role)
    :set_pin(role, some(actor)) => @pin(role, actor)
    :write_out(added) => @write_out(added)
    :restore(removed) => @write_outs.retain(it => it != removed)
    :forget_proposal => @proposal = Map()
  }
}

pub fn Play.role(self, id: RoleId) -> edit Role? {
  @roles[try @roles.find_where(role => role.id == id)]
}

pub fn Play.actor(self, id: ActorId?) -> edit Actor? {
  @actors[try @actors.find_where(actor => actor.id == id)]
}

pub fn Play.role_named(self, name: Str) -> RoleId? {
  @roles.first_where(role => is_same_name(role.name, name))?.id
}

pub fn Play.actor_named(self, name: Str) -> ActorId? {
  @actors.first_where(actor => is_same_name(actor.name, name))?.id
}

pub fn is_same_name(a: Str, b: Str) -> Bool { unicode.name_key(a) == unicode.name_key(b) }

pub fn Play.roles_pinned_to(self, actor: ActorId) -> List<Role> {
  @roles.filter(role => @pins.get(role.id) == actor)
}

// Returns the id that the next section, role or actor will get. A file that was edited by hand may
// have no more above its own, and then it's the lowest that's free.
pub fn Play.free_id(self) -> Int {
  if @next_id < Int.max_value() { return @next_id }
  for id in 1..@next_id {
    if @outline.find(id) is none and not @has_role(id) and not @has_actor(id) { return id }
  }

  panic("no play is large enough to use every id")
}

fn Play.take_id(edit self) -> Int {
  id = @free_id()
  if id == @next_id { @next_id += 1 }
  id
}

fn Play.add_section(edit self, kind: Kind, place: Place) {
  claim if old @is_sound() { @is_sound() }

  // A scene's first passage takes over its running time, and adds none.
  claim if kind == :passage and place.parent is some(id) and old @outline.is_undivided_scene(id) {
    @outline.sections.sum(it => it.length) == (old @outline).sections.sum(it => it.length)
  }

  var section = Section { id: @take_id(), kind, title: "", length: kind.usual_length }
  if kind == :passage and place.parent is some(parent) and @outline.is_undivided_scene(parent) {
    edit scene = @outline.find(parent) else never
    section.length = replace(edit scene.length, 0)
  }

  @outline.add(section, place)
}

fn Play.change_section(edit self, id: SectionId, detail: SectionEdit) {
  claim if old @is_sound() { @is_sound() }

  edit section = @outline.find(id) else return
  match detail {
    :title(title) => section.title = title
    :length(length) => section.length = length
    :is_cut(is_cut) => section.is_cut = is_cut
  }
}

fn Play.remove_section(edit self, id: SectionId) {
  claim if old @is_sound() { @is_sound() }

  @outline.remove(id)
  @write_outs = @write_outs.filter(it => @has_all_named_in(it))
}

// A name that isn't known yet becomes a new role.
fn Play.set_cues(edit self, id: SectionId, cue: Cue, names: [Text]) {
  claim if old @is_sound() { @is_sound() }

  var roles = List<RoleId>()
  for name in names {
    if @find_or_add_role(name) is some(role) and not roles.has(role) { roles.push(role) }
  }

  edit section = @outline.find(id) else return
  match cue {
    :entrance => section.enters = roles
    :exit => section.exits = roles
  }
}

fn Play.find_or_add_role(edit self, typed: Str) -> RoleId? {
  claim if old @is_sound() { @is_sound() }

  name = unicode.trim(typed)
  if name.is_blank() { return none }
  if @role_named(name) is some(known) { return known }

  id = @take_id()
  @roles.push(Role { id, name })
  id
}

fn Play.change_role(edit self, id: RoleId, detail: RoleEdit) {
  claim if old @is_sound() { @is_sound() }

  if detail is :name(name) and name.is_blank() { return }
  if detail is :name(name) and @role_named(name) is some(other) and other != id { return }

  edit role = @role(id) else return
  match detail {
    :name(name) => role.name = name
    :change(seconds) => role.change = seconds
    :is_essential(is_essential) => role.is_essential = is_essential
    :is_ruled_out(actor, is_ruled_out) => {
      role.ruled_out.retain(other => other != actor)
      if is_ruled_out { role.ruled_out.push(actor) }
    }
  }
}

fn Play.remove_role(edit self, id: RoleId) {
  claim if old @is_sound() { @is_sound() }

  if @pins.has(id) { return }

  @outline.sections = @outline.sections.map(section => Section {
    ..section,
    enters: section.enters.filter(role => role != id),
    exits: section.exits.filter(role => role != id),
  })

  @write_outs.retain(it => it.role != id)
  @roles.retain(role => role.id != id)
}

fn Play.add_actor(edit self, typed: Str) {
  claim if old @is_sound() { @is_sound() }

  name = unicode.trim(typed)
  if name.is_blank() or @actor_named(name) is not none { return }

  id = @take_id()
  @actors.push(Actor { id, name })
}

fn Play.rename_actor(edit self, id: ActorId, name: Str) {
  claim if old @is_sound() { @is_sound() }

  if name.is_blank() or (@actor_named(name) is some(other) and other != id) { return }
  if edit @actor(id) is some(actor) { actor.name = name }
}

fn Play.remove_actor(edit self, id: ActorId) {
  claim if old @is_sound() { @is_sound() }

  if not @roles_pinned_to(id).is_empty() { return }

  @actors.retain(actor => actor.id != id)
  for edit role in @roles { role.ruled_out.retain(actor => actor != id) }
}

fn Play.pin(edit self, role: RoleId, actor: ActorId) {
  claim if old @is_sound() { @is_sound() }

  if @role(role) is not none and @actor(actor) is not none { @pins[role] = actor }
}

fn Play.write_out(edit self, added: WriteOut) {
  claim if old @is_sound() { @is_sound() }

  if @has_all_named_in(added) and not @write_outs.has(added) { @write_outs.push(added) }
}
