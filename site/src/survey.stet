// Tries every move of a scene or an intermission, in the background, after each edit.
import ./desk
import ./rules/production { Production }
import ./rules/rescue { Remedy, Rescue }

const remedies_wanted = 3

// Each trial is a whole new search for a casting. So after this many it settles for the remedies
// that it has, and if it has none it goes on only in a small play, whose trials are quick.
const usual_trials = 150
const most_roles_in_small_play = 30

// Each list is none until it has been worked out.
data Findings { about: Production, rescues: List<Rescue>? = none, remedies: List<Remedy>? = none }

var findings: Findings? = none

// What was found for an earlier version of the play is never offered.
live current: Findings? = if @findings?.about == desk.production { @findings } else { none }
pub live rescues: List<Rescue>? = @current?.rescues
pub live remedies: List<Remedy>? = @current?.remedies

task survey {
  restart on desk.production

  about = copy desk.production
  found = await find_rescues(about)
  @findings = Findings { about, rescues: found }
  cures = await find_remedies(about, found)
  @findings = Findings { about, rescues: found, remedies: cures }
}

fn find_rescues(now: Production) -> List<Rescue> {
  var found = List<Rescue>()
  for batch in rescue.possible_moves(now.play.outline).chunks(20) {
    await let_page_respond()
    found += batch.filter_map(move => rescue.consider(now, move))
  }

  rescue.shortlist(found)
}

fn find_remedies(now: Production, candidates: [Rescue]) -> List<Remedy> {
  uncovered = now.casting.uncovered().size
  unavoidable = max(now.casting.order.most_on_stage() - now.play.actors.size, 0)
  var found = List<Remedy>()
  if uncovered <= unavoidable { return found }

  is_large = now.play.roles.size > most_roles_in_small_play
  for tried, candidate in candidates {
    if tried >= usual_trials and (is_large or not found.is_empty()) { break }
    await let_page_respond()
    if candidate.as_remedy(now) is some(remedy) { found.push(remedy) }
    if found.size == remedies_wanted { break }
  }

  found.sorted_by(remedy => remedy.still_uncovered.size)
}

fn let_page_respond() { await sleep(1ms) }
