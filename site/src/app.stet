// A page for arranging a quilting circle's blocks into one quilt.
import browser
import icons
import widgets/dialog
import widgets/tabs
import widgets/toasts
import widgets/tooltips
import ./arrange/arrange { Arrange }
import ./drawing/cloth { Paints }
import ./icon_button { IconButton }
import ./keys
import ./quilt_menu { QuiltMenu }
import ./records/block_form { BlockDialog }
import ./records/records { Records }
import ./sewing/sheet { Sheet }
import ./state/document
import ./state/unreadable

table Screen | label: Str {
  arrange    | "Arrange"
  records    | "Blocks & fabrics"
  sewing     | "Sewing order"
}

var screen = Screen.arrange

view Page() {
  <div class="app light" on.keydown={keys.press(event, @screen == :arrange)}>
    <Paints fabrics={document.quilt.fabrics}/>
    <Masthead/>
    <main>
      <UnreadableWarning/>
      <tabs.Panel id="screens" class="screen">
        match @screen {
          :arrange => <Arrange/>
          :records => <Records/>
          :sewing => <Sheet/>
        }
      </tabs.Panel>
    </main>
    <BlockDialog/>
    <keys.Help/>
    <dialog.ConfirmDialog/>
    <toasts.ToastList class.over-wall={@screen == :arrange}/>
    <tooltips.Tooltips/>
  </div>
}

view UnreadableWarning() {
  text = unreadable.undismissed.last() else return
  others = unreadable.undismissed.size - 1

  <div class="alert warning" role="alert">
    <p>
      "The quilt that this browser had saved couldn't be read, so the page opened the sample or an older quilt."
      if others > 0 {
        " {others.with_noun("earlier save", "earlier saves")} couldn't be read either."
      }
    </p>
    <button class="small" on.click={Files.download(File([text], "Unreadable quilt.txt"))}>
      "Download what was saved"
    </button>
    <button class="small" on.click={unreadable.dismiss(text)}>"Dismiss"</button>
  </div>
}

view Masthead() {
  <header class="masthead">
    <img src="/icon.svg" alt="" width="36" height="36"/>
    <div class="titles">
      <h1>"Design Wall"</h1>
      <NameField/>
    </div>
    <tabs.Tabs
      id="screens"
      class="screens"
      aria-label="Screens"
      items={Screen.all}
      selected={@screen}
      on.select={@screen = value}
    >
      view label(it) { {it.label} }
    </tabs.Tabs>
    <div class="buttons">
      <IconButton
        label="Undo"
        icon={icons.undo_2}
        disabled={not document.can_undo}
        on.click={document.go_back()}
      />
      <IconButton
        label="Redo"
        icon={icons.redo_2}
        disabled={not document.can_redo}
        on.click={document.go_forward()}
      />
      <IconButton
        label="Keyboard shortcuts"
        icon={icons.keyboard}
        class="wide-only"
        on.click={keys.show_help()}
      />
      <QuiltMenu/>
    </div>
  </header>
}

// The name is saved at each key, and all that's typed in one visit to the field is one step.
view NameField() {
  var has_begun = false

  fn rename(title: Str) {
    if title == document.quilt.title { return }
    document.change(quilt => quilt.title = title, joins_last_step: @has_begun)
    @has_begun = true
  }

  <input
    aria-label="Quilt's name"
    placeholder="Name this quilt"
    maxlength="80"
    value={document.quilt.title}
    on.input={rename(value)}
    on.change={rename(value.trim())}
    on.blur={@has_begun = false}
  />
}
