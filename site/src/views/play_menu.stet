// Starting another play, bringing back the last, and keeping one in a file.
import browser
import icons { Icon }
import uploads
import widgets/menus
import widgets/toasts
import ../desk
import ../replacing
import ../rules/play { Play }
import ../rules/saving
import ../rules/shelf { new_play }
import ../sample { sample_play }
import ../selection
import ../store
import ../wording/names { play_name }

pub view PlayMenu(...button) {
  <menus.Popover popup_label="File" popup_class="play-menu" ...>
    view label() { <Icon name={icons.folder}/>"File" }
    <div class="choices">
      <button class="ghost" on.click={download()}>
        <Icon name={icons.download}/>"Save to a file"
      </button>
      <uploads.FileButton
        class="ghost"
        accept=".json"
        multiple={false}
        on.files={for file in value { open_file(file) }}
      >
        <Icon name={icons.folder_open}/>"Open a file"
      </uploads.FileButton>
      <button class="ghost" on.click={switch_to(new_play())}>
        <Icon name={icons.file_plus}/>"Start a new play"
      </button>
      <button class="ghost" on.click={switch_to(sample_play())}>
        <Icon name={icons.drama}/>"Open the sample"
      </button>
      if desk.shelf.kept is some(play) {
        <button class="ghost kept" on.click={switch_to(play)}>
          <Icon name={icons.archive_restore}/>"Bring back {play_name(play)}"
        </button>
      }
      if store.unread_save is some(text) {
        <button class="ghost" on.click={recover(text)}>
          <Icon name={icons.life_buoy}/>"Recover the unread play"
        </button>
      }
    </div>
  </menus.Popover>
}

fn download() {
  menus.close_popover()
  name = if desk.play.title.is_blank() { "Play" } else { desk.play.title }
  Files.download(File([saving.write(desk.play)], "{name}.json"))
}

fn recover(text: Str) {
  if saving.read_as_saved(text) is some(play) {
    switch_to(play)
    return
  }

  menus.close_popover()
  Files.download(File([text], "Damaged play.json"))
  toasts.show("It's too damaged to open, so it has been saved to a file as it is.", kind: :warning)
}

action open_file(file: File) {
  queue if running

  match saving.read_as_saved(await Files.read_text(file) else "") {
    some(play) => switch_to(play)
    none =>
      toasts.show("That isn't a play saved from this page, or it has been damaged.", kind: :error)
  }
}

action switch_to(play: Play) {
  skip if running

  menus.close_popover()
  if await replacing.replace_with(play) { selection.select(none) }
}
