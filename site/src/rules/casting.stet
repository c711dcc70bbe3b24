// A casting that keeps the page's three rules. Anything may make choices for one, but only this
// file can make one, and it keeps just as many of those choices as the rules allow.
import ./company { ActorId, Role }
import ./doubling { Part, can_double }
import ./outline { RoleId }
import ./running_order { RunningOrder }

// An actor, or none, for each part in turn.
pub type Choices = List<ActorId?>

// The positions of one actor's parts, in order.
pub type Hand = List<Size>

// One actor is pinned to both of these roles, and can't play them both.
pub data PinClash { first: Part, second: Part }

// Suggests which pin to give up. It's never one that's only now being added to `earlier_pins`, and
// otherwise it's that of the smaller role.
pub fn PinClash.role_to_unpin(self, earlier_pins: Map<RoleId, ActorId>) -> Role {
  spec was_pinned = [@first, @second].filter(part => earlier_pins.get(part.role.id) == part.pin)
  claim result == @first.role or result == @second.role
  claim was_pinned.is_empty() or any part in was_pinned { part.role == result }

  if earlier_pins.get(@first.role.id) != @first.pin { return @second.role }
  if earlier_pins.get(@second.role.id) != @second.pin { return @first.role }
  if @first.stage_time() < @second.stage_time() { @first.role } else { @second.role }
}

pub type Casting {
  pub readonly order: RunningOrder,
  pub readonly parts: List<Part>,
  pub readonly played_by: Choices,
}
  claim @played_by.size == @parts.size
  // No actor is on stage in two roles at once, or has too little time between them.
  claim every i in 0..@parts.size {
    every j in 0..@parts.size {
      if i != j and @played_by[i] is not none and @played_by[i] == @played_by[j] {
        always_has_time(@order, @parts[i].role, @parts[j].role)
      }
    }
  }
  // A pinned role that's still in the show is played by the actor that it's pinned to.
  claim every i, part in @parts {
    if part.pin is not none and not part.is_cut() { @played_by[i] == part.pin }
  }
  // A role counts as cut just when it's never on stage, and then nobody plays it.
  claim every i, part in @parts {
    part.is_cut() == (every slot in @order.slots { not slot.beat.on_stage.has(part.role.id) })
      and if part.is_cut() { @played_by[i] is none }
  }

// Whenever `into` is on stage with or after `from`, it's after, and by enough to change.
pub spec fn always_has_time(order: RunningOrder, from: Role, into: Role) -> Bool {
  every later in 0..order.slots.size {
    every earlier in 0..=later {
      if order.is_on(from.id, earlier) and order.is_on(into.id, later) {
        earlier < later and order.slots[later].start - order.slots[earlier].end >= into.change
      }
    }
  }
}

// The quick test on stints refuses no pairing that the rule allows, and allows none that it
// doesn't.
pub proof fn doubling_is_exact(order: RunningOrder, a: Part, b: Part) {
  require order.are_stints_of(a.stints, a.role.id) and order.are_stints_of(b.stints, b.role.id)
  claim can_double(a, b)
    == (always_has_time(order, a.role, b.role) and always_has_time(order, b.role, a.role))
}

pub fn parts_in(order: RunningOrder, roles: [Role], pins: Map<RoleId, ActorId>) -> List<Part> {
  roles.map(role => Part { role, pin: pins.get(role.id), stints: order.stints_of(role.id) })
}

pub fn Casting.new(
  take order: RunningOrder,
  roles: [Role],
  pins: Map<RoleId, ActorId>,
  actors: [ActorId],
  choices: [ActorId?],
) -> Casting {
  claim if succeeds { result.parts.map(part => part.role) == roles }
  claim if succeeds {
    every part in result.parts { part.pin == pins.get(part.role.id) }
  }

  claim if succeeds {
    every i in 0..roles.size {
      is_cast_if_possible(result.parts, result.played_by, i, actors)
    }
  }

  claim if succeeds {
    puts_essentials_first(actors, result.parts, result.played_by)
  }

  claim if succeeds { proposes_only_from(actors, result.parts, result.played_by) }
  claim if succeeds { result.order == order }
  claim succeeds == do_pins_agree(parts_in(order, roles, pins))

  parts = parts_in(order, roles, pins)
  if find_pin_clash(parts) is some(clash) { fail clash }
  played_by = settle(parts, actors, choices)
  Casting { order, parts, played_by }
}

pub fn find_pin_clash(parts: [Part]) -> PinClash? {
  claim (result is none) == do_pins_agree(parts)

  for j, second in parts {
    for first in parts[..j] {
      if first.pin is not none and first.pin == second.pin and not can_double(first, second) {
        return PinClash { first, second }
      }
    }
  }

  none
}

pub spec fn do_pins_agree(parts: [Part]) -> Bool { is_playable(parts, parts.map(part => part.pin)) }

spec fn is_playable(parts: [Part], played_by: [ActorId?]) -> Bool {
  played_by.size == parts.size and every j in 0..parts.size {
    every i in 0..j {
      if played_by[i] is not none and played_by[i] == played_by[j] {
        can_double(parts[i], parts[j])
      }
    }
  }
}

spec fn keeps_pins_and_cuts(parts: [Part], played_by: [ActorId?]) -> Bool {
  played_by.size == parts.size and every i, part in parts {
    if part.is_cut() { played_by[i] is none } else { part.pin is none or played_by[i] == part.pin }
  }
}

// A role is left uncovered only if nobody could add it to those that they have.
pub spec fn is_cast_if_possible(
  parts: [Part],
  played_by: [ActorId?],
  index: Int,
  actors: [ActorId],
) -> Bool {
  if played_by[index] is none and not parts[index].is_cut() {
    every actor in actors { not could_add(parts, played_by, actor, parts[index]) }
  } else {
    true
  }
}

// An essential role is left uncovered only if each actor is ruled out of it, or would have to give
// up a role that's essential or pinned.
pub spec fn puts_essentials_first(actors: [ActorId], parts: [Part], played_by: [ActorId?]) -> Bool {
  every index, wanted in parts {
    if wanted.role.is_essential and played_by[index] is none and not wanted.is_cut() {
      every actor in actors { is_kept_from(parts, played_by, actor, wanted) }
    }
  }
}

spec fn is_kept_from(parts: [Part], played_by: [ActorId?], actor: ActorId, wanted: Part) -> Bool {
  wanted.role.ruled_out.has(actor) or any i, part in parts {
    played_by[i] == actor
      and (part.role.is_essential or part.pin is not none)
      and not can_double(part, wanted)
  }
}

// Unless it's pinned, a role goes only to one of these actors, and not to one who's ruled out.
pub spec fn proposes_only_from(actors: [ActorId], parts: [Part], played_by: [ActorId?]) -> Bool {
  every i, part in parts {
    if part.pin is none and played_by[i] is some(actor) {
      actors.has(actor) and not part.role.ruled_out.has(actor)
    }
  }
}

spec fn could_add(parts: [Part], played_by: [ActorId?], actor: ActorId, wanted: Part) -> Bool {
  not wanted.role.ruled_out.has(actor)
    and every i, part in parts { played_by[i] != actor or can_double(part, wanted) }
}

// Casts the pins, then the essential roles, and then the rest.
pub fn settle(parts: [Part], actors: [ActorId], choices: [ActorId?]) -> Choices {
  proved require do_pins_agree(parts)
  claim is_playable(parts, result) and keeps_pins_and_cuts(parts, result)
  claim proposes_only_from(actors, parts, result)
  claim every i in 0..parts.size { is_cast_if_possible(parts, result, i, actors) }
  claim puts_essentials_first(actors, parts, result)

  var played_by: Choices = parts.map(part => if part.is_cut() { none } else { part.pin })
  fill(parts, edit played_by, actors, choices, only_essential: true)
  fill(parts, edit played_by, actors, choices, only_essential: false)
  played_by
}

// Casts what fits of the choices, and then anyone who's free for what's left.
fn fill(
  parts: [Part],
  edit played_by: Choices,
  actors: [ActorId],
  choices: [ActorId?],
  only_essential: Bool,
) {
  proved require is_playable(parts, played_by) and keeps_pins_and_cuts(parts, played_by)
  proved require proposes_only_from(actors, parts, played_by)
  claim is_playable(parts, played_by) and keeps_pins_and_cuts(parts, played_by)
  claim proposes_only_from(actors, parts, played_by)
  claim every i, part in parts {
    is_its_turn = part.role.is_essential or not only_essential
    (if is_its_turn { is_cast_if_possible(parts, played_by, i, actors) })
      and if (old played_by)[i] is not none or not is_its_turn {
        played_by[i] == (old played_by)[i]
      }
  }

  for index in 0..min(parts.size, choices.size) {
    if only_essential and not parts[index].role.is_essential { continue }
    offer(parts, edit played_by, index, actors.filter(actor => actor == choices[index]))
  }

  for index in 0..parts.size {
    if only_essential and not parts[index].role.is_essential { continue }
    offer(parts, edit played_by, index, actors)
  }
}

// If the part at `index` needs an actor, it goes to the first of these who's free.
fn offer(parts: [Part], edit played_by: Choices, index: Size, actors: [ActorId]) {
  proved require index < parts.size
  proved require is_playable(parts, played_by) and keeps_pins_and_cuts(parts, played_by)
  claim is_playable(parts, played_by) and keeps_pins_and_cuts(parts, played_by)

  if played_by[index] is not none or parts[index].is_cut() { return }
  played_by[index] = actors.first_where(actor => is_free(parts, played_by, actor, parts[index]))
}

fn is_free(parts: [Part], played_by: [ActorId?], actor: ActorId, wanted: Part) -> Bool {
  require played_by.size == parts.size
  claim result == could_add(parts, played_by, actor, wanted)

  for index, part in parts {
    if played_by[index] == actor and not can_double(part, wanted) { return false }
  }

  not wanted.role.ruled_out.has(actor)
}

// Returns the positions of an actor's parts, or for none, of the parts that are uncovered.
pub fn Casting.positions_for(self, actor: ActorId?) -> List<Size> {
  // So each role that's left after cuts is in just one of these lists, and is there once.
  claim every i in 0..@parts.size {
    result.has(i) == (@played_by[i] == actor and not @parts[i].is_cut())
  }

  claim every i in result { i < @parts.size }
  claim every i in 1..result.size { result[i - 1] < result[i] }
  claim result.map(i => @parts[i]) == @lane(actor)

  var positions = List<Size>()
  for index, part in @parts {
    if @played_by[index] == actor and not part.is_cut() { positions.push(index) }
  }

  positions
}

// The parts in an actor's lane of the chart, or for none, in the list of those that are uncovered.
pub spec fn Casting.lane(self, actor: ActorId?) -> [Part] {
  range_list(0, @parts.size)
    .filter(i => @played_by[i] == actor and not @parts[i].is_cut())
    .map(i => @parts[i])
}

pub fn Casting.parts_for(self, actor: ActorId) -> List<Part> {
  claim result == @lane(actor)

  @positions_for(actor).map(index => @parts[index])
}

pub fn Casting.uncovered(self) -> List<Part> {
  claim result == @lane(none)

  @positions_for(none).map(index => @parts[index])
}

pub fn Casting.part(self, role: RoleId) -> read Part? {
  @parts.first_where(part => part.role.id == role)
}

pub fn Casting.actor_of(self, role: RoleId) -> ActorId? {
  @played_by[try @parts.find_where(part => part.role.id == role)]
}

pub fn Casting.shared_actor(self, a: RoleId, b: RoleId) -> ActorId? {
  if @actor_of(a) == @actor_of(b) { @actor_of(a) } else { none }
}
