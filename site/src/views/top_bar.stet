// The play's title, and the commands that concern all of it.
import icons { Icon }
import ../desk

pub view TopBar() {
  <header class="top-bar">
    <h1><Icon name={icons.drama}/><span class="wide-only">"Scenes for a Small Cast"</span></h1>
    <input
      class="play-title"
      aria-label="Title of the play"
      placeholder="Untitled play"
      value={desk.play.title}
      on.change={desk.perform(:set_title(value.trim()))}
    />
    <button
      class="ghost icon command"
      aria-label="Undo"
      data-tip="Undo"
      disabled={not desk.can_undo}
      on.click={desk.step_back()}
    >
      <Icon name={icons.undo_2}/>
    </button>
    <button
      class="ghost icon command"
      aria-label="Redo"
      data-tip="Redo"
      disabled={not desk.can_redo}
      on.click={desk.step_forward()}
    >
      <Icon name={icons.redo_2}/>
    </button>
  </header>
}
