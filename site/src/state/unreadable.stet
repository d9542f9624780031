// Saves that couldn't be read. Each one's text is set aside, since a later save takes its place.
import json { Json }
import page
import storage
import ../rules/quilt { Quilt }

data Save { text: Text, is_dismissed: Bool = false }
data SetAside { saves: List<Save> = [] }
SetAside is Json

// If this can't be stored, the text is found again after a reload, so there's no need for a notice.
live set_aside = storage.slot("unreadable", SetAside {}, area: :unsent, shows_notice: false)

// The texts that haven't been dismissed, with the newest last.
pub live undismissed =
  @set_aside.value.saves.filter(save => not save.is_dismissed).map(save => save.text)

live other_tabs = storage.watch("quilt", on.outside_change: look())

task look_on_opening { look() }

// Earlier versions of the page saved in `:local`. A slot that saves over a text that it can't read
// moves that to "quilt.unread", which has room for just one.
pub fn look() {
  for area in [page.StorageArea.local, :unsent] {
    if Storage.get(area, "quilt.unread") is some(text) { keep(text) }
    if Storage.get(area, "quilt") is some(text) and json.try_decode<Quilt>(text) is none {
      keep(text)
    }
  }
}

fn keep(text: Str) {
  if @set_aside.value.has(text) { return }
  @set_aside.change(it => if not it.has(text) { it.saves.push(Save { text }) })
}

fn SetAside.has(self, text: Str) -> Bool { @saves.any(save => save.text == text) }

pub fn dismiss(text: Str) {
  @set_aside.change(it => {
    for edit save in it.saves {
      if save.text == text { save.is_dismissed = true }
    }
  })
}
