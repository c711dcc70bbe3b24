// The roles that have been written out, each with a way back.
import ../desk
import ../editing
import ../rules/write_out { WriteOut }
import ../wording/names { write_out_name }

pub view WriteOuts() {
  if desk.play.write_outs.is_empty() { return }
  <section class="stack write-outs">
    <header class="section-head">
      <hgroup>
        <h2>"Written out"</h2>
        <p>"Each of these roles is off stage there, though its cues are as they were."</p>
      </hgroup>
    </header>
    <WriteOutList write_outs={desk.play.write_outs}/>
  </section>
}

pub view WriteOutList(write_outs: [WriteOut]) {
  <ul>
    for it in desk.play.in_running_order(write_outs) key (it.role, it.section) {
      words = write_out_name(desk.play, it)
      <li>
        <span class="write-out">{words}</span>
        <button class="small" aria-label="Restore {words}" on.click={editing.perform(:restore(it))}>
          "Restore"
        </button>
      </li>
    }
  </ul>
}
