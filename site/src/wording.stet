// How the page names things, and puts what it has worked out into words.
import ./rules/doubling { Change }
import ./rules/outline { Outline, Section, SectionId }
import ./rules/production { Production }
import ./rules/timing { clock }

// Returns "2" for the second act and "2.3" for its third scene. Other sections have no number.
pub fn number(outline: Outline, section: Section) -> Text {
  if section.kind is :passage | :intermission { return "" }

  peers = outline.children(section.parent).filter(peer => peer.kind == section.kind)
  position = (peers.find_where(peer => peer.id == section.id) else return "") + 1
  act = outline.lineage(section.parent).first() else return "{position}"
  "{number(outline, act)}.{position}"
}

// Returns "Scene 2.3", or "Passage".
pub fn kind_and_number(outline: Outline, section: Section) -> Text {
  "{section.kind.label} {number(outline, section)}".trim()
}

pub fn name(outline: Outline, section: Section) -> Text {
  if section.title.is_blank() { kind_and_number(outline, section) } else { section.title }
}

// Names a section in the middle of a sentence.
pub fn mention(outline: Outline, id: SectionId) -> Text {
  section = outline.find(id) else return "a section that has gone"
  if not section.title.is_blank() { return "“{section.title}”" }
  if section.kind == :intermission { return "the intermission" }
  if section.kind == :passage and section.parent is some(parent) {
    return "a passage of {mention(outline, parent)}"
  }

  kind_and_number(outline, section)
}

pub fn mention_slot(production: Production, slot: Size) -> Text {
  mention(production.play.outline, production.casting.order.slots[slot].beat.section)
}

// Returns "2:30 off stage for a change that takes 2:15".
pub fn allowance(change: Change) -> Text {
  "{clock(change.time_off())} off stage for a change that takes {clock(change.into.change)}"
}
