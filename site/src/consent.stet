// Getting the director's yes, before something of theirs is given up.
import ./desk
import ./question { Question }
import ./rules/casting { PinClash }
import ./rules/play { Edit, Play }
import ./wording/questions

// A yes counts only for the play that it was asked about, since in any other the same edit could
// take away a different pin.
pub fn confirm(asked: Question) -> Bool {
  asked_about = copy desk.shelf
  if not await question.ask(asked) { return false }
  desk.is_still(asked_about)
}

// Returns the edit that gives up one of the two pins, if the director agrees to it.
pub fn ask_to_unpin(about: Play, clash: PinClash, not_done: Str) -> Edit? {
  role = clash.role_to_unpin(about.pins)
  is_agreed = await confirm(questions.unpin(about, clash, role, not_done))
  if is_agreed { :set_pin(role.id, none) } else { none }
}
