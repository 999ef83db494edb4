import test_tabs { BrowserTab, css, open_blank_tab, open_tab, role }
import ./steps { add_jar }

with test_tabs

fn open_with_saved(text: Str, saved_as: Str = "seed-jars") -> BrowserTab {
  tab = open_blank_tab()
  tab.store(:local, saved_as, text)
  tab.visit("/#shelf")
  tab
}

fn warnings(tab: BrowserTab) -> List<Text> { tab.texts(css(".unreadable [role=alert]")) }

fn press(tab: BrowserTab, position: Int, button: Str) {
  tab.click(css(".unreadable:nth-child({position + 1}) button", text: button))
}

// What each warning's button downloads.
fn downloads(tab: BrowserTab) -> List<Text> {
  var found = List<Text>()
  for position in 0..warnings(tab).size {
    press(tab, position, "Download its text")
    found.push((tab.downloads().last() else panic("nothing was downloaded")).text())
  }

  found
}

fn empty_the_shelf(tab: BrowserTab) {
  tab.click("Library")
  tab.click(role(:menuitem, "Start an empty library"))
  tab.click("Empty the shelf")
}

test "an unreadable library can be downloaded through changes and reloads, until it's dismissed" {
  tab = open_with_saved("damaged")
  expect downloads(tab) == ["damaged"]
  add_jar(tab, "Pea", "Alderman", "2025", "90")
  expect downloads(tab) == ["damaged"]
  tab.reload()
  expect downloads(tab) == ["damaged"]

  tab.click("Dismiss the warning")
  expect warnings(tab).is_empty()
  tab.reload()
  expect warnings(tab).is_empty() and tab.texts(css("h1")) == ["Alderman"]
  expect tab.stored(:local, "seed-jars.unread") == "damaged"
}

test "the download is exactly what was saved, even if an earlier version set it aside" {
  text = each("", " \{\"jars\": [\"Ruby’s 🌱\",\r\n\t\\u00e9 ", "null\n")
  tab = open_with_saved(text, saved_as: each("seed-jars", "seed-jars.unread"))
  expect downloads(tab) == [text]
}

test "the warning says that the sample is showing just when it is, even if nothing can be saved" {
  tab = open_with_saved("damaged")
  tab.set_storage_full(each(false, true))
  on_sample = "A library that this browser saved can't be read. What's showing is the sample, with any changes that you've made to it."
  expect warnings(tab) == [on_sample]
  empty_the_shelf(tab)
  expect warnings(tab) == [
    "A library that this browser saved can't be read. The one that's showing may be missing its records.",
  ]
  expect downloads(tab) == ["damaged"]
  tab.click("Undo")
  expect warnings(tab) == [on_sample]
}

test "every open tab gets the warning, and loses it when one of them dismisses it" {
  (tab, other) = (open_tab("/"), open_tab("/"))
  tab.store(:local, "seed-jars", "damaged")
  empty_the_shelf(tab)
  expect downloads(tab) == ["damaged"] and downloads(other) == ["damaged"]
  other.click("Dismiss the warning")
  expect warnings(tab).is_empty()
}

type Damage = first | second
type Step = damage(Damage, is_open: Bool) | change | undo | reload | dismiss(is_oldest: Bool)
type Steps = List<Step> where it.size <= 8

// Takes the steps, and expects a warning for each text from when it's found until it's dismissed.
fn follow(steps: [Step]) {
  tab = open_tab("/#shelf")
  var expected = Set<Text>(), saved_over = Set<Text>()
  for step in steps {
    before = tab.stored(:local, "seed-jars") else ""
    match step {
      :damage(text, is_open) => if before != text.name {
        // What's overwritten from outside the page is gone, unless the page had set it aside.
        if not saved_over.has(before) { expected.swap_remove(before) }
        tab.store(:local, "seed-jars", text.name, is_heard: is_open)
        if not is_open { tab.reload() }
        expected.add(text.name)
      }
      :change => empty_the_shelf(tab)
      :undo => if tab.is_enabled("Undo") { tab.click("Undo") }
      :reload => tab.reload()
      :dismiss(is_oldest) => if not expected.is_empty() {
        position = if is_oldest { 0 } else { expected.size - 1 }
        expected.swap_remove(downloads(tab)[position])
        press(tab, position, "Dismiss the warning")
      }
    }

    if step is :change | :undo and tab.stored(:local, "seed-jars") != before {
      saved_over.add(before)
    }

    expect downloads(tab).sorted() == expected.keys().sorted()
    is_sample = tab.count(css(".shelf li")) == 16
    expect warnings(tab).all(warning => warning.contains("is the sample") == is_sample)
  }
}

test "each unreadable library has its warning until it's dismissed, whatever else happens" (
  steps: Steps,
) {
  set_time_limit(120s)
  follow(steps)
}

test "a second damaged library doesn't hide the first, and one that comes back is news again" {
  set_time_limit(120s)
  follow([
    :damage(:first, false),
    :change,
    :damage(:second, true),
    :dismiss(false),
    :reload,
    :change,
    :dismiss(true),
    :damage(:first, false),
    :change,
    :reload,
  ])
}

test "a text that's overwritten from outside keeps its warning only if the page had set it aside" {
  follow([:damage(:second, false), :damage(:first, false), :change, :damage(:second, false)])
}
