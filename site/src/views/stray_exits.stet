// The exits that keep someone on stage, where a cue may have been forgotten.
import ../desk
import ../rules/play { Play }
import ../rules/staging { StrayExit }
import ../selection
import ../wording/names { role_name }
import ../wording/sections { mention }

pub view StrayExits(on.select) {
  live exits = staging.stage(desk.play.outline).stray_exits

  if @exits.is_empty() { return }
  <section class="stack stray-exits">
    <header class="section-head">
      <hgroup>
        <h2>"Exits to check"</h2>
        <p>"Each of these keeps someone on stage. If it shouldn't, a cue may be missing."</p>
      </hgroup>
    </header>
    <ul>
      for exit in @exits key (exit.section, exit.role) {
        <li>
          <button
            class="link"
            on.click={
              selection.select(exit.section)
              on.select()
            }
          >
            {describe(desk.play, exit)}
          </button>
        </li>
      }
    </ul>
  </section>
}

fn describe(play: Play, exit: StrayExit) -> Text {
  role = role_name(play, exit.role)
  section = mention(play.outline, exit.section)
  if exit.has_entrance { return "{role} is kept on until an exit from {section}." }
  "{role} exits from {section} without entering."
}
