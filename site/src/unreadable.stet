// Warns of each saved library that can't be read, and offers its text so that it can be repaired.
import browser
import crc
import icons { Icon }
import json { Json }
import storage
import ./store

// Texts are known by their checksums, since a second copy of each could fill the browser's storage.
// `in_place` is the one that was last seen in the library's place, where it stays until a change.
data Warned { dismissed: List<u32> = [], in_place: u32? = none }
Warned is Json

live warned = storage.slot("seed-jar-warnings", Warned {})
live other_tabs = storage.watch(store.saved_as, on.outside_change: look())
var texts: List<Text> = []

task look_after_each_save {
  restart on store.library, store.is_unreadable

  look()
}

fn checksum(text: Str) -> u32 { crc.crc32(0, text) }

// Before the slot saves over a text that it can't read, it copies that to a key of its own:
// "seed-jars.unread", then "seed-jars.unread.2", and so on.
fn look() {
  set_aside = Storage.keys(:local).filter(name => name.starts_with("{store.saved_as}.unread"))
  @texts = set_aside.filter_map(name => Storage.get(:local, name))

  current = if store.is_unreadable { Storage.get(:local, store.saved_as) } else { none }
  if current is some(text) and not @texts.has(text) { @texts.push(text) }

  // A text that takes the library's place again is news, even if it was dismissed before.
  in_place = current.map(text => checksum(text))
  if in_place != @warned.value.in_place {
    @warned.change(it => {
      it.in_place = in_place
      it.dismissed.retain(known => known != in_place)
    })
  }
}

// The text itself stays in the browser, so a stray click loses nothing.
fn dismiss(text: Str) {
  known = checksum(text)
  @warned.change(it => it.dismissed.push(known))
}

pub view UnreadableWarnings() {
  live shown = @texts.filter(text => not @warned.value.dismissed.has(checksum(text)))

  for i, text in @shown key checksum(text) {
    <div class="unreadable alert danger stack">
      <p role="alert">
        "{if i == 0 { "A" } else { "Another" }} library that this browser saved can't be read. "
        if store.is_sample {
          "What's showing is the sample, with any changes that you've made to it."
        } else {
          "The one that's showing may be missing its records."
        }
      </p>
      <p>"Have its text repaired, or restore a backup from the Library menu if you have one."</p>
      <div class="row">
        <button on.click={Files.download(File([text], "seed-jars-unreadable.txt"))}>
          <Icon name={icons.download}/>"Download its text"
        </button>
        <button on.click={dismiss(text)}>"Dismiss the warning"</button>
      </div>
    </div>
  }
}
