// Asks the director a yes-or-no question. One can open while they're typing, so no key answers it
// but Escape, or Enter or Space directly after Tab.
import widgets/dialog
import widgets/toasts

// `not_done` is the notice that follows a no.
pub data Question {
  title: Text,
  detail: Text,
  accept: Text,
  decline: Text = "Cancel",
  not_done: Text,
  is_destructive: Bool = false,
}

const not_taken = "What you typed while the question was open wasn't taken."

// Questions take turns, so that an answer goes to the one that was on the screen.
var turns_given = 0
var turn = 0
var showing: Question? = none
var reply: Bool? = none

pub fn ask(question: Question) -> Bool {
  own_turn = copy @turns_given
  @turns_given += 1
  await until @turn == own_turn
  @showing = question
  await until @reply is not none
  @showing = none
  @turn += 1
  @reply.take() == true
}

pub view QuestionDialog() {
  if @showing is some(question) {
    <Prompt key={@turn} question={question} on.answer={@reply = value}/>
  }
}

view Prompt(question: Question, on.answer: Bool) {
  var follows_tab = false
  var has_typed_on = false

  fn hear(key: KeyEvent) {
    is_press = key.key is "Enter" | " "
    if key.key == "Tab" {
      key.prevent_default()
      focus_next_answer(is_backward: key.shift)
    } else if not (is_press and @follows_tab) {
      if is_press { key.prevent_default() }
      if is_typing(key) { @has_typed_on = true }
    }

    @follows_tab = key.key == "Tab"
  }

  fn answer(is_yes: Bool) {
    if not is_yes {
      toasts.show(question.not_done, kind: :warning, duration: 10s)
    }

    if @has_typed_on { toasts.show(not_taken, kind: :warning, duration: 10s) }
    on.answer(is_yes)
  }

  <dialog.AlertDialog
    class="confirm"
    aria-labelledby="question-title"
    aria-describedby="question-detail"
    on.keydown={hear(event)}
    on.paste={@has_typed_on = true}
    on.close={answer(false)}
  >
    // A button that had the focus would look as if Enter pressed it.
    <h2 id="question-title" tabindex="-1" autofocus>{question.title}</h2>
    <p id="question-detail">{question.detail}</p>
    <div role="status">
      if @has_typed_on {
        <p class="alert warning">
          "What you typed wasn't taken. Click an answer, or Tab to it and press Enter."
        </p>
      }
    </div>
    <div class="confirm-buttons">
      <button on.click={answer(false)}>{question.decline}</button>
      <button
        class={if question.is_destructive { "danger" } else { "primary" }}
        on.click={answer(true)}
      >
        {question.accept}
      </button>
    </div>
  </dialog.AlertDialog>
}

// The browser's Tab would go on out of the question, where the keys couldn't be heard.
fn focus_next_answer(is_backward: Bool = false) {
  answers = ".confirm-buttons button"
  focused = Window.find(answers, "").find_where(((_, has_focus)) => has_focus)
  Window.focus_match(answers, focused.map(index => 1 - index) else Int(is_backward))
}

// Whether the key would have changed a field or entered it.
fn is_typing(key: KeyEvent) -> Bool {
  is_shortcut = key.meta or (key.ctrl and not key.alt)  // Ctrl with Alt is AltGr.
  not is_shortcut and (key.key.char_count() == 1 or key.key is "Enter" | "Backspace" | "Delete")
}
