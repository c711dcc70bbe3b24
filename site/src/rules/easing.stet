// Makes a casting kinder to its actors, without uncovering any role. It hands one role on, swaps
// two, or gives whole groups of roles to other actors, for as long as that helps.
import graph
import ./casting { Choices }
import ./company { ActorId }
import ./doubling { Part, Verdict }

// Less is better, and each field matters more than all those after it.
data Strain {
  idle_actors: Int = 0,
  tight_pairs: Int = 0,
  recast_roles: Int = 0,
  unevenness: Int = 0,
}

Strain is Ordered

type Judge { parts: [Part], actors: [ActorId], earlier: [ActorId?], verdicts: List<List<Verdict>> }

pub fn ease(
  parts: [Part],
  actors: [ActorId],
  earlier: [ActorId?],
  margin: Int,
  take start: Choices,
) -> Choices {
  verdicts = parts.map(a => parts.map(b => doubling.verdict(a, b, margin)))
  judge = Judge { parts, actors, earlier, verdicts }
  var best = start
  loop {
    var options: List<Choices> = [judge.handed_back(best)]
    for index in 0..parts.size { options += judge.alternatives(best, index) }
    next = options.min_by(option => judge.strain(option)) else return best
    if judge.strain(next) >= judge.strain(best) { return best }
    best = next
  }
}

// Returns each workable casting in which this part is handed on or swapped.
fn Judge.alternatives(self, choices: [ActorId?], index: Size) -> List<Choices> {
  var found = List<Choices>()
  if not @is_movable(choices, index) { return found }

  for actor in @actors {
    if actor == choices[index] { continue }
    var handed_on: Choices = choices
    handed_on[index] = actor
    if @works(handed_on, index) { found.push(handed_on) }
  }

  for other in 0..index {
    if not @is_movable(choices, other) { continue }
    var swapped: Choices = choices
    swapped.swap(index, other)
    if @works(swapped, index) and @works(swapped, other) { found.push(swapped) }
  }

  found
}

// Gives each actor's group of roles to someone, so that as few roles as possible change hands.
fn Judge.handed_back(self, choices: [ActorId?]) -> Choices {
  costs = @actors.flat_map(holder => {
    group = hand_of(choices, holder)
    @actors.map(actor => u32(@cost_of_giving(group, actor)))
  })

  takers = graph.min_cost_assignment(@actors.size, @actors.size, costs)
  choices.map(choice => {
    group = try @actors.find_where(actor => actor == choice)
    some(@actors[takers[group] else panic("there are as many actors as groups")])
  })
}

// Breaking a pin or "never propose" costs more than recasting every role, so it's never chosen.
fn Judge.cost_of_giving(self, group: [Size], actor: ActorId) -> Int {
  if not group.all(index => @parts[index].may_go_to(actor)) { return @parts.size + 1 }
  group.count(index => @earlier[index] is some(previous) and previous != actor)
}

fn hand_of(choices: [ActorId?], actor: ActorId) -> List<Size> {
  var hand = List<Size>()
  for index, choice in choices {
    if choice == actor { hand.push(index) }
  }

  hand
}

fn Judge.is_movable(self, choices: [ActorId?], index: Size) -> Bool {
  choices[index] is not none and @parts[index].pin is none
}

fn Judge.works(self, choices: [ActorId?], index: Size) -> Bool {
  for other, verdict in @verdicts[index] {
    shares_actor = other != index and choices[other] == choices[index]
    if shares_actor and verdict is :too_quick | :together { return false }
  }

  @parts[index].role.ruled_out.all(actor => actor != choices[index])
}

fn Judge.strain(self, choices: [ActorId?]) -> Strain {
  var strain = Strain {}, stage_times = Map<ActorId, Int>()
  for index, choice in choices {
    actor = choice else continue
    stage_times.get_or_insert(actor, 0) += @parts[index].stage_time()
    if @earlier[index] is some(previous) and previous != actor { strain.recast_roles += 1 }
    for other in 0..index {
      if choices[other] == actor and @verdicts[index][other] == :tight { strain.tight_pairs += 1 }
    }
  }

  Strain {
    ..strain,
    idle_actors: @actors.size - stage_times.size,
    unevenness: stage_times.values().sum(time => time * time),
  }
}
