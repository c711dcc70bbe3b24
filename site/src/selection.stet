// The section that the director is working on, which the outline and the charts both mark.
import ./desk
import ./rules/outline { Section, SectionId }

var chosen: SectionId? = none

// It's none while the section doesn't exist, as after undoing the step that added it.
pub live section: Section? = desk.play.outline.lineage(@chosen).first()
pub live id = @section?.id

pub fn select(next: SectionId?) { @chosen = next }
