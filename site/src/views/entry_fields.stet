// Fields that save as the person leaves them. One that refuses an entry says why, and goes back to
// what's saved, so that it never shows something that the casting doesn't go by.
import browser
import unicode
import widgets/toasts
import ../rules/play { is_same_name }
import ../rules/timing { Seconds, clock }

// A field that goes while it has the focus is never left, so what's been typed would be lost.
pub fn leave_field() {
  if document.active_element is some(field) { field.blur() }
}

task save_before_closing {
  loop {
    await Window.wait_for(["pagehide"])
    leave_field()
  }
}

pub view TimeField(seconds: Seconds, on.set: Seconds, ...input) {
  fn enter(typed: Str) {
    match timing.parse(typed) {
      some(time) => on.set(time)
      none =>
        toasts.show("Write a time such as 4:30, 4 or 45s, of up to ten hours.", kind: :warning)
    }
  }

  <input autocomplete="off" size="6" value={clock(seconds)} on.change={enter(value)} .../>
}

// `others` has the names that this one has to differ from.
pub view NameField(name: Str, others: [Text], on.rename: Text, ...input) {
  fn enter(typed: Str) {
    wanted = unicode.trim(typed)
    if wanted.is_blank() {
      toasts.show("A name can't be blank.", kind: :warning)
    } else if others.any(other => is_same_name(other, wanted)) {
      warn_of_taken(wanted)
    } else {
      on.rename(wanted)
    }
  }

  <input autocomplete="off" value={name} on.change={enter(value)} .../>
}

// Takes one name, or several with commas between them.
pub view AddNames(label: Str, example: Str, taken: [Text], on.add: List<Text>) {
  var typed = ""

  fn add() {
    names = @typed.split(',').list().map(name => "{unicode.trim(name)}")
    for name in names {
      if taken.any(other => is_same_name(other, name)) { warn_of_taken(name) }
    }

    on.add(names)
    @typed = ""
  }

  <form class="add-names" on.submit={add()}>
    <input autocomplete="off" aria-label={label} placeholder={example} value={edit @typed}/>
    <button disabled={@typed.is_blank()}>"Add"</button>
  </form>
}

fn warn_of_taken(name: Str) { toasts.show("The name {name} is taken.", kind: :warning) }
