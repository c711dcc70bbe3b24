// What a section is called, by its title or else by its place in the outline.
import ../rules/outline { Outline, Section, SectionId }
import ../rules/production { Production }

// Returns "2" for the second act, "2.3" for its third scene, and "4" for the fourth passage of
// anything. An intermission has no number.
pub fn number(outline: Outline, section: Section) -> Text {
  if section.kind == :intermission { return "" }

  peers = outline.children(section.parent).filter(peer => peer.kind == section.kind)
  position = (peers.find_where(peer => peer.id == section.id) else return "") + 1
  if section.kind == :passage { return "{position}" }

  act = outline.lineage(section.parent).first() else return "{position}"
  "{number(outline, act)}.{position}"
}

// Returns "Scene 2.3", "Passage 4" or "Intermission".
pub fn kind_and_number(outline: Outline, section: Section) -> Text {
  "{section.kind.label} {number(outline, section)}".trim()
}

pub fn name(outline: Outline, section: Section) -> Text {
  if section.title.is_blank() { kind_and_number(outline, section) } else { section.title }
}

// Names a section in the middle of a sentence. One that has gone is expected only in an edit that
// hasn't been made, since another tab may have deleted it.
pub fn mention(outline: Outline, id: SectionId) -> Text {
  section = outline.find(id) else return "a section that has gone"
  if not section.title.is_blank() { return "“{section.title}”" }
  if section.kind == :intermission { return "the intermission" }
  if section.kind == :passage and section.parent is some(parent) {
    return "{kind_and_number(outline, section)} of {mention(outline, parent)}"
  }

  kind_and_number(outline, section)
}

pub fn mention_slot(production: Production, slot: Size) -> Text {
  mention(production.play.outline, production.casting.order.slots[slot].beat.section)
}
