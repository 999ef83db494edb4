// What can be done to the library as a whole. Its only copy is in this browser, so backups matter.
import browser
import icons { Icon }
import json
import router
import uploads
import widgets/dialog
import widgets/menus
import ./desk
import ./rules/library { Library }
import ./store

pub view LibraryMenu() {
  <menus.Menu class="ghost icon" aria-label="Library">
    view label() { <Icon name={icons.settings_2}/> }
    <menus.MenuItem on.click={download_backup()}>"Download a backup"</menus.MenuItem>
    <menus.MenuItem on.click={desk.open(:restore)}>"Restore a backup"</menus.MenuItem>
    <menus.MenuItem on.click={start_afresh()}>"Start an empty library"</menus.MenuItem>
    <menus.MenuLink href="#about">"How it works"</menus.MenuLink>
  </menus.Menu>
}

fn download_backup() {
  Files.download(File([json.encode(store.library)], "seed-jars-{store.today}.json"))
}

pub action start_afresh() {
  skip if running

  detail = if store.is_sample {
    "The sample's jars will go, along with any that you've added to it."
  } else {
    "Every jar and its log will go. Download a backup first if you may want them."
  }

  if await dialog.confirm(
    "Start with an empty shelf?",
    detail,
    accept: "Empty the shelf",
    is_destructive: not store.is_sample,
  ) {
    store.replace_library(Library())
    router.push("#shelf")
  }
}

pub view RestoreForm() {
  var backup: Library? = none

  action read(file: File) {
    restart if running

    @backup = none
    desk.clear_complaint()
    text = await Files.read_text(file)
    @backup = json.try_decode<Library>(text else "")
    if @backup is none {
      desk.complain("That isn't a backup from this page, or it's damaged.")
    }
  }

  fn submit() {
    store.replace_library(@backup else return desk.complain("Choose a backup first."))
    desk.finish("The backup is restored.")
  }

  <desk.Form
    title="Restore a backup"
    about="It takes the place of every jar that's here now."
    button="Restore"
    on.submit={submit()}
  >
    <uploads.DropZone class="empty" on.files={if value.first() is some(file) { read(file) }}>
      <uploads.FileButton
        accept=".json"
        multiple={false}
        on.files={if value.first() is some(file) { read(file) }}
      >
        "Choose a file"
      </uploads.FileButton>
      <p role="status">
        if @backup is some(found) {
          "This backup has {found.jars.size.with_noun("jar", "jars")}."
        } else {
          "Or drop it here."
        }
      </p>
    </uploads.DropZone>
  </desk.Form>
}
