// Looks for the casting that covers most of the play. Nothing here needs to be trusted, since
// Casting checks whatever is proposed.
//
// This is graph coloring, by branch and bound. The part with the fewest actors left is cast first,
// and a branch is dropped once it has left out as much as the best casting so far. If that runs
// out of steps, as it often does on twenty-three parts, two local searches go on from its best.
import random
import ./casting { Choices }
import ./company { ActorId }
import ./doubling { Part, can_double }

// The problem is NP-hard, so the search settles for its best after this many steps.
const max_steps = 5000
const max_steps_for_two_actors = 200
const max_trades = 1500

// A part that's traded away can't return to its actor for up to about this many turns.
const longest_ban = 100

// It goes by stage time, and first by that of the essential roles, since a count of roles would
// give up a lead to cover two walk-ons. It keeps what still works of `start`, unless it finds
// better.
pub fn cover(parts: [Part], actors: [ActorId], start: [ActorId?]) -> Choices {
  var search = Search(parts, actors, start)
  var unpinned = List<Size>()
  for index, part in parts {
    if part.is_cut() { continue }
    match actors.find_where(actor => actor == part.pin) {
      some(actor) => search.assign(index, actor)
      none => unpinned.push(index)
    }
  }

  kept = search.assign_as_at_start(unpinned)
  search.run(unpinned.filter(part => not kept.has(part)), max_steps)
  if not kept.is_empty() {
    for part in kept { search.unassign(part) }
    search.run(unpinned, max_steps)
  }

  if search.steps_left == 0 {
    search.trade(unpinned)
    search.rework_in_pairs(unpinned)
  }

  search.best.map(choice => choice.map(actor => actors[actor]))
}

// Here parts and actors are known by their positions. `obstacles` has, for each actor, the cost of
// their parts that clash with this one, plus 1 if they're ruled out, so it's 0 if they're free.
// `allowed_from` has the turn from which it may be traded to each actor, if it ever may.
type Node {
  clashes: List<Size>,
  obstacles: List<Int>,
  free_actors: Int,
  cost_if_uncovered: Int,
  starting_actor: Size?,
  actor: Size? = none,
  allowed_from: List<Int?> = [],
}

type Search {
  nodes: List<Node>,
  role_counts: List<Int>,
  is_ever_ruled_out: List<Bool>,
  best: List<Size?> = [],
  best_cost: Int = Int.max_value(),
  steps_left: Int = 0,
}

fn Search.new(parts: [Part], actors: [ActorId], start: [ActorId?]) -> Search {
  costs = costs_if_uncovered(parts)
  var nodes = List<Node>()
  for index, part in parts {
    obstacles = actors.map(actor => if part.role.ruled_out.has(actor) { 1 } else { 0 })
    nodes.push(Node {
      clashes: clashes_of(parts, index),
      free_actors: obstacles.count(count => count == 0),
      obstacles,
      cost_if_uncovered: costs[index],
      starting_actor: actors.find_where(actor => actor == start[index]),
    })
  }

  Search {
    nodes,
    role_counts: List.filled(actors.size, 0),
    is_ever_ruled_out: actors.map(actor => parts.any(part => part.role.ruled_out.has(actor))),
  }
}

// A role costs 1 by itself, so the number of roles only breaks ties. An essential one costs more
// than all those that aren't, even if it's on for just an instant, and a second of one costs more
// than all such instants.
fn costs_if_uncovered(parts: [Part]) -> List<Int> {
  second = parts.size + 1
  others = parts.filter(part => not part.role.is_essential).sum(part => part.stage_time())
  instant = second * (others + 1)
  essential_second =
    instant * (1 + parts.count(part => part.role.is_essential and part.stage_time() == 0))
  parts.map(part => if part.role.is_essential {
    1 + max(instant, essential_second * part.stage_time())
  } else {
    1 + second * part.stage_time()
  })
}

fn clashes_of(parts: [Part], index: Size) -> List<Size> {
  var clashes = List<Size>()
  for other, part in parts {
    if other != index and not can_double(part, parts[index]) { clashes.push(other) }
  }

  clashes
}

// Returns the parts that could keep their actors.
fn Search.assign_as_at_start(edit self, parts: [Size]) -> List<Size> {
  var kept = List<Size>()
  for part in parts.sorted_by(it => -@nodes[it].cost_if_uncovered) {
    actor = @nodes[part].starting_actor else continue
    if @nodes[part].obstacles[actor] > 0 { continue }
    @assign(part, actor)
    kept.push(part)
  }

  kept
}

// An uncovered part goes to an actor, who gives up the parts that clash with it.
type Trade { part: Size, actor: Size, added_cost: Int }

// A better casting may differ from the best so far in most of its actors. So this keeps making the
// cheapest trade, even if that's for the worse, and notes any better casting that it passes. It's a
// tabu search, whose seed is fixed so that a play is always cast in the same way.
fn Search.trade(edit self, unpinned: [Size]) {
  // Only the pins are assigned yet, so an obstacle here is there for good.
  for edit node in @nodes {
    node.allowed_from = node.obstacles.map(count => if count > 0 { none } else { some(0) })
  }

  var rng = random.new(1), cost = copy @best_cost
  for part in unpinned { @assign(part, copy (@best[part] else continue)) }

  for turn in 0..max_trades {
    Trade { part, actor, added_cost } = @cheapest_trade(unpinned, turn, cost) else continue
    for other in @nodes[part].clashes.filter(it => @nodes[it].actor == actor) {
      @unassign(other)
      @nodes[other].allowed_from[actor] = turn + 2 + rng.below(longest_ban)
    }

    @assign(part, actor)
    cost += added_cost
    if cost < @best_cost { @note_as_best(cost) }
  }

  for part in unpinned.filter(it => @nodes[it].actor is not none) { @unassign(part) }
}

// A ban is waived for a trade that would give the best casting yet.
fn Search.cheapest_trade(self, parts: [Size], turn: Int, cost: Int) -> Trade? {
  var cheapest: Trade? = none
  for part in parts {
    node = @nodes[part]
    if node.actor is not none { continue }

    for actor, given_up in node.obstacles {
      added_cost = given_up - node.cost_if_uncovered
      if cheapest is some(trade) and trade.added_cost <= added_cost { continue }
      allowed_from = node.allowed_from[actor] else continue
      if turn < allowed_from and cost + added_cost >= @best_cost { continue }
      cheapest = Trade { part, actor, added_cost }
    }
  }

  cheapest
}

// A search that's cut short has only reconsidered its last few choices. This gives the early ones a
// second look, by recasting two actors at a time until that stops helping.
fn Search.rework_in_pairs(edit self, unpinned: [Size]) {
  loop {
    cost_before = copy @best_cost
    for second in 0..@role_counts.size {
      for first in 0..second { @rework(unpinned, first, second) }
    }

    if @best_cost == cost_before { return }
  }
}

fn Search.rework(edit self, unpinned: [Size], first: Size, second: Size) {
  var kept = List<Size>()
  for part in unpinned {
    actor = copy (@best[part] else continue)
    if actor == first or actor == second { continue }
    @assign(part, actor)
    kept.push(part)
  }

  @run(unpinned.filter(part => not kept.has(part)), max_steps_for_two_actors)
  for part in kept { @unassign(part) }
}

fn Search.run(edit self, waiting: [Size], steps: Int) {
  @steps_left = steps + waiting.size  // There are always enough to finish one casting.
  @explore(waiting, 0)
}

fn Search.explore(edit self, waiting: [Size], cost: Int) {
  if @steps_left == 0 or cost + @cost_of_stranded(waiting) >= @best_cost { return }
  @steps_left -= 1

  part = waiting.min_by(it => (@nodes[it].free_actors, -@nodes[it].clashes.size)) else {
    @note_as_best(cost)
    return
  }

  rest = waiting.filter(other => other != part)
  for actor in @candidates(part) {
    @assign(part, actor)
    @explore(rest, cost)
    @unassign(part)
  }

  @explore(rest, cost + @nodes[part].cost_if_uncovered)
}

fn Search.note_as_best(edit self, cost: Int) {
  @best = @nodes.map(node => node.actor)
  @best_cost = cost
}

fn Search.cost_of_stranded(self, waiting: [Size]) -> Int {
  waiting.sum(part => if @nodes[part].free_actors == 0 {
    @nodes[part].cost_if_uncovered
  } else {
    0
  })
}

// Actors who have no role yet and could play any are all alike, so only one of them is tried.
fn Search.candidates(self, part: Size) -> List<Size> {
  node = @nodes[part]
  var found = List<Size>(), idle: Size? = none
  for actor, obstacles in node.obstacles {
    if obstacles > 0 { continue }
    if @role_counts[actor] > 0 or @is_ever_ruled_out[actor] {
      found.push(actor)
    } else if idle is none or actor == node.starting_actor {
      idle = actor
    }
  }

  if idle is some(actor) { found.push(actor) }
  found.sorted_by(actor => actor != node.starting_actor)
}

fn Search.assign(edit self, part: Size, actor: Size) {
  @nodes[part].actor = actor
  @count_role(part, actor, 1)
}

fn Search.unassign(edit self, part: Size) {
  actor = @nodes[part].actor.take() else panic("the part has an actor")
  @count_role(part, actor, -1)
}

fn Search.count_role(edit self, part: Size, actor: Size, step: Int) {
  @role_counts[actor] += step
  weight = step * @nodes[part].cost_if_uncovered
  for other in copy @nodes[part].clashes {
    edit node = @nodes[other]
    if node.obstacles[actor] == 0 { node.free_actors -= 1 }
    node.obstacles[actor] += weight
    if node.obstacles[actor] == 0 { node.free_actors += 1 }
  }
}
