import widgets/dialog
import widgets/shortcuts { Command }
import widgets/toasts
import widgets/tooltips
import ./consent
import ./history
import ./question { QuestionDialog }
import ./views/company_cards { Printout }
import ./views/top_bar { TopBar }
import ./views/workspace { Workspace }

// No question takes a yes without checking that the play is still the one that it was about.
claim never uses question.ask except [consent.confirm]

// Stet's own question would let a space that was typed for a field press one of its buttons.
claim never uses dialog.confirm

type Shortcut = undo | redo

const commands = [
  Command { id: Shortcut.undo, label: "Undo", keys: "mod+z" },
  Command { id: Shortcut.redo, label: "Redo", keys: "mod+shift+z" },
]

view Page() {
  var listener = shortcuts.Listener()

  <div
    class="app"
    on.keydown={match @listener.press(event, commands) else return {
      :undo => history.step_back()
      :redo => history.step_forward()
    }}
  >
    <TopBar/>
    <Workspace/>
    <Printout/>
    <QuestionDialog/>
    <toasts.ToastList/>
    <tooltips.Tooltips/>
  </div>
}
