// Fields that save as the person leaves them. One that refuses an entry says why, and goes back to
// what's saved, so that it never shows something that the casting doesn't go by.
import unicode
import widgets/toasts
import ../rules/play { is_same_name }
import ../rules/timing { Seconds, clock }

pub view TimeField(seconds: Seconds, on.set: Seconds, ...input) {
  fn enter(typed: Str) {
    match timing.parse(typed) {
      some(time) => on.set(time)
      none =>
        toasts.show("Write a time such as 4:30, 4 or 45s, of up to ten hours.", kind: :warning)
    }
  }

  <input autocomplete="off" size="6" value={clock(seconds)} on.change={enter(value)} .../>
}

// `others` has the names that this one has to differ from.
pub view NameField(name: Str, others: [Text], on.rename: Text, ...input) {
  fn enter(typed: Str) {
    wanted = unicode.trim(typed)
    if wanted.is_empty() {
      toasts.show("A name can't be blank.", kind: :warning)
    } else if others.any(other => is_same_name(other, wanted)) {
      toasts.show("The name {wanted} is taken.", kind: :warning)
    } else {
      on.rename(wanted)
    }
  }

  <input autocomplete="off" value={name} on.change={enter(value)} .../>
}
