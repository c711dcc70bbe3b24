// The field for a section's entrances or its exits.
//
// MultiSelect's Enter takes the option that's highlighted, which is the first until an arrow key
// moves on. This is what that comes to here.
//
// - With a name typed, Enter takes the first that `completion.names_for` offers.
// - If that one is in the field already, Enter adds nobody. `offer` sees to that.
// - With nothing typed, Enter adds nobody, unless the last key moved the highlight. MultiSelect has
//   no setting for that, so `hear_first` keeps Enter from it, and cue_field.css hides its
//   highlight.
//
// A comma, Tab or leaving the field takes the name just as it's typed, as MultiSelect always does.
import browser
import widgets/combobox { Option }
import ../desk
import ../editing
import ../rules/completion
import ../rules/outline { Section }
import ../rules/play { Cue }
import ../wording/names { role_names }

pub view CueField(section: Section, cue: Cue, label: Str) {
  var typed = ""
  var has_moved_highlight = false
  live enter_means_nobody = @typed.is_blank() and not @has_moved_highlight
  live chosen = role_names(desk.play, if cue == :entrance { section.enters } else { section.exits })
  live options =
    completion.names_for(desk.play, @chosen, @typed.trim()).map(name => offer(name, @chosen))

  // This hears each key before MultiSelect does. The first Down is kept from it too, so that it
  // reveals the hidden highlight on the first name, and doesn't move on to the second.
  fn hear_first(key: KeyboardEvent) {
    is_list_open = key.target?.as<Element>()?.get_attribute("aria-expanded") == "true"
    if is_list_open and @enter_means_nobody and key.key is "Enter" | "ArrowDown" {
      key.prevent_default()
      key.stop_propagation()
    }

    @has_moved_highlight = key.key is "ArrowDown" | "ArrowUp" | "PageDown" | "PageUp"
  }

  fn set_cues(options: [Option]) {
    @has_moved_highlight = false
    editing.perform(:set_cues(section.id, cue, options.map(option => option.label)))
  }

  <div
    class="cues cues-{cue.name}"
    class.means-nobody={@enter_means_nobody}
    on.mount={element.on_keydown(key => hear_first(key), capture: true)}
    on.focusout={@has_moved_highlight = false}
  >
    <label for="cues-{cue.name}">{label}</label>
    <combobox.MultiSelect
      id="cues-{cue.name}"
      placeholder="Add a role"
      allows_custom
      chosen={@chosen.map(name => option_for(name))}
      options={@options}
      on.search={@typed = value}
      on.change={set_cues(value)}
    >
      view row(option) {
        if desk.play.role_named(option.label) is none { "New role: " }
        {option.label}
        if @chosen.has(option.label) { " (already here)" }
      }
    </combobox.MultiSelect>
  </div>
}

fn option_for(name: Str) -> Option { Option { value: name, label: name } }

// The list hides an option that has the value of a chosen one, and Enter would then take the next.
// So a name that's chosen is offered with no value. Taking it repeats the name, which the play
// ignores.
fn offer(name: Text, chosen: [Text]) -> Option {
  if chosen.has(name) { Option { value: "", label: name } } else { option_for(name) }
}
