// Makes a casting kinder to its actors, without uncovering any role. It hands one role on,
// exchanges two, or gives whole hands of roles to other actors, for as long as that helps.
import graph
import ./casting { Choices, Hand }
import ./company { ActorId }
import ./doubling { Part, can_double }

// Less is better, and each field matters more than all those after it.
data Strain {
  idle_actors: Int = 0,
  tight_changes: Int = 0,
  recast_roles: Int = 0,
  unevenness: Int = 0,
}

Strain is Ordered

// `tight_counts` remembers the tight changes of each hand of parts, since most are judged many
// times.
type Judge {
  parts: [Part],
  actors: [ActorId],
  proposed: [ActorId?],
  margin: Int,
  can_share: List<List<Bool>>,
  tight_counts: Map<Hand, Int> = Map(),
}

// It begins from `start`, and prefers to leave each role with the actor who was last `proposed`.
pub fn ease(
  parts: [Part],
  actors: [ActorId],
  proposed: [ActorId?],
  margin: Int,
  take start: Choices,
) -> Choices {
  can_share = parts.map(a => parts.map(b => can_double(a, b)))
  var judge = Judge { parts, actors, proposed, margin, can_share }, best = start
  loop {
    var options: List<Choices> = [judge.handed_back(best)]
    for index in 0..parts.size { options += judge.alternatives(best, index) }
    next = options.min_by(option => judge.strain(option)) else return best
    if judge.strain(next) >= judge.strain(best) { return best }
    best = next
  }
}

// Returns each workable casting in which this part is handed on, or is exchanged for another.
fn Judge.alternatives(self, choices: [ActorId?], index: Size) -> List<Choices> {
  var found = List<Choices>()
  if not @is_movable(choices, index) { return found }

  for actor in @actors {
    if actor == choices[index] { continue }
    var handed_on: Choices = choices
    handed_on[index] = actor
    if @works(handed_on, index) { found.push(handed_on) }
  }

  for other in 0..index {
    if not @is_movable(choices, other) { continue }
    var exchanged: Choices = choices
    exchanged.swap(index, other)
    if @works(exchanged, index) and @works(exchanged, other) { found.push(exchanged) }
  }

  found
}

// Gives each actor's whole hand of parts to someone, so that as few roles as possible change hands.
fn Judge.handed_back(self, choices: [ActorId?]) -> Choices {
  hands = hands_in(choices)
  costs = @actors.flat_map(
    holder => @actors.map(actor => u32(@cost_of_giving(hands.get(holder) else [], actor)))
  )

  takers = graph.min_cost_assignment(@actors.size, @actors.size, costs)
  choices.map(choice => {
    holder = try @actors.find_where(actor => actor == choice)
    some(@actors[takers[holder] else panic("there are as many actors as hands")])
  })
}

// Breaking a pin or "never propose" costs more than recasting every role, so it's never chosen.
fn Judge.cost_of_giving(self, hand: Hand, actor: ActorId) -> Int {
  if not hand.all(index => @parts[index].may_go_to(actor)) { return @parts.size + 1 }
  @count_recast(hand, actor)
}

// Returns each actor's hand, unless it's empty.
fn hands_in(choices: [ActorId?]) -> Map<ActorId, Hand> {
  var hands = Map<ActorId, Hand>()
  for index, choice in choices {
    if choice is some(actor) { hands.get_or_insert(actor, []).push(index) }
  }

  hands
}

// A pinned part may go to nobody else, so this saves trying.
fn Judge.is_movable(self, choices: [ActorId?], index: Size) -> Bool {
  choices[index] is not none and @parts[index].pin is none
}

// Whether the actor who's chosen for this part may take it, and can play it with their others.
fn Judge.works(self, choices: [ActorId?], index: Size) -> Bool {
  for other, can_share in @can_share[index] {
    shares_actor = other != index and choices[other] == choices[index]
    if shares_actor and not can_share { return false }
  }

  choices[index] is some(actor) and @parts[index].may_go_to(actor)
}

fn Judge.strain(edit self, choices: [ActorId?]) -> Strain {
  hands = hands_in(choices)
  var strain = Strain { idle_actors: @actors.size - hands.size }
  for actor, hand in hands {
    strain.tight_changes += @count_tight_changes(hand)
    strain.recast_roles += @count_recast(hand, actor)
    strain.unevenness += hand.sum(index => @parts[index].stage_time()).pow(2)
  }

  strain
}

fn Judge.count_recast(self, hand: Hand, actor: ActorId) -> Int {
  hand.count(index => @proposed[index] is some(previous) and previous != actor)
}

fn Judge.count_tight_changes(edit self, hand: Hand) -> Int {
  if @tight_counts.get(hand) is some(count) { return count }
  count = doubling.tight_changes(hand.map(index => @parts[index]), @margin).size
  @tight_counts[hand] = count
  count
}
