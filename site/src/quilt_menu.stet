// Starting a quilt, and moving one between computers as a file.
import browser
import icons { Icon }
import json
import uploads
import widgets/dialog
import widgets/menus
import widgets/toasts
import ./rules/quilt { Quilt }
import ./rules/sample
import ./state/document
import ./state/hand

// Undo doesn't outlast a reload, so a quilt that has any work in it is only replaced after a yes.
fn offer(next: Quilt, question: Str, accept: Str) {
  menus.close_popover()
  seen = copy document.quilt
  has_work = seen != sample.sample() and seen != next
  detail = "It replaces the one that's open. Save a copy first if you want to keep that."
  if has_work
      and not await dialog.confirm(question, detail: detail, accept: accept, is_destructive: true) {
    return
  }

  hand.choose(none)
  if not document.replace_with(next, seen) {
    toasts.show("The quilt has changed in another tab, so it wasn't replaced.", kind: :warning)
  }
}

action start_new() {
  skip if running

  await offer(document.quilt.emptied("Our quilt"), "Start a new quilt?", "Start it")
}

action open_sample() {
  skip if running

  await offer(sample.sample(), "Open the sample quilt?", "Open it")
}

action open_file(file: File) {
  queue if running

  text = await Files.read_text(file) else ""
  quilt = json.try_decode<Quilt>(text) else {
    menus.close_popover()
    return toasts.show("That file isn't a quilt that this page saved.", kind: :error)
  }

  await offer(quilt, "Open this quilt?", "Open it")
}

fn save_copy() {
  menus.close_popover()
  title = document.quilt.title
  Files.download(
    File([json.encode(document.quilt)], "{if title.is_blank() { "Quilt" } else { title[..] }}.json")
  )
}

pub view QuiltMenu() {
  <menus.Popover popup_label="New, open or save" aria-label="New, open or save">
    view label() {
      <Icon name={icons.folder_open}/> <span class="wide-only">"New, open or save"</span>
    }
    <div class="choices">
      <button class="ghost" on.click={start_new()}>
        <Icon name={icons.plus}/>"Start a new quilt"
      </button>
      <uploads.FileButton
        class="ghost"
        accept=".json"
        multiple={false}
        on.files={for file in value { open_file(file) }}
      >
        <Icon name={icons.upload}/>"Open a saved copy"
      </uploads.FileButton>
      <button class="ghost" on.click={save_copy()}>
        <Icon name={icons.download}/>"Save a copy"
      </button>
      <button class="ghost" on.click={open_sample()}>
        <Icon name={icons.layout_grid}/>"Open the sample"
      </button>
      <small class="muted">
        "Your work is kept in this browser as you go. Save a copy to send it to the circle."
      </small>
    </div>
  </menus.Popover>
}
