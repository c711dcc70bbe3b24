// The play's title, and the commands that concern all of it.
import icons { Icon }
import ../desk
import ../editing
import ../history
import ./icon_button { IconButton }
import ./play_menu { PlayMenu }

pub view TopBar() {
  <header class="top-bar">
    <h1><Icon name={icons.drama}/><span class="wide-only">"Scenes for a Small Cast"</span></h1>
    <input
      class="play-title"
      aria-label="Title of the play"
      placeholder="Untitled play"
      value={desk.play.title}
      on.change={editing.perform(:set_title(value.trim()))}
    />
    <IconButton
      class="command"
      label="Undo"
      disabled={not history.can_undo}
      on.click={history.step_back()}
    >
      <Icon name={icons.undo_2}/>
    </IconButton>
    <IconButton
      class="command"
      label="Redo"
      disabled={not history.can_redo}
      on.click={history.step_forward()}
    >
      <Icon name={icons.redo_2}/>
    </IconButton>
    <PlayMenu class="ghost command"/>
  </header>
}
