import widgets/tooltips
import ./views/casting_board { CastingBoard }
import ./views/summary { Summary }

view Page() {
  <main class="stack">
    <Summary/>
    <CastingBoard/>
    <tooltips.Tooltips/>
  </main>
}
