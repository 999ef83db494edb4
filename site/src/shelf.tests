import test_tabs { BrowserTab, css, open_tab }

with test_tabs

test "the shelf is in order of crop, variety and harvest" {
  tab = open_tab("/#shelf")
  expect tab.count(css(".shelf li")) == 16
  expect tab.texts(css(".shelf small"))[..5]
    == ["Bean · jar 8", "Bean · jar 6", "Bean · jar 1", "Bean · jar 16", "Carrot · jar 14"]
}

test "a search matches every word, in any order, or says that nothing does" {
  tab = open_tab("/#shelf")
  tab.type("Find a jar", "walter  BEAN")
  expect tab.texts(css(".shelf strong")) == ["Hidatsa Shield", "Trail of Tears"]
  tab.type("Find a jar", "mango")
  expect tab.is_visible("No jar matches “mango”.")
}

fn search_for(tab: BrowserTab, search: Str) -> List<Text> {
  tab.type("Find a jar", search)
  tab.texts(css(".shelf small"))
}

test "a jar is found by the number on its lid" {
  tab = open_tab("/#shelf")
  expect search_for(tab, "jar 2") == ["Tomato · jar 2"]
  expect tab.texts(css(".shelf strong")) == ["Aunt Ruby's Green"]
  expect search_for(tab, "jar 1") == ["Bean · jar 1"]
  expect search_for(tab, " JAR  16 ") == ["Bean · jar 16"]
  expect search_for(tab, "jar 20").is_empty() and tab.is_visible("No jar matches “jar 20”.")
}

// The larger numbers are parts of years, whole years, and too long for any count.
test "every number finds its own jar and no other, or says that none matches" {
  tab = open_tab("/#shelf")
  for number in 0..=27 {
    found = search_for(tab, "jar {number}").map(line => Text(line.cut_text("· ").1 else ""))
    expect found == if 1 <= number <= 16 { ["jar {number}"][..] } else { [] }
  }

  for number in ["202", "2020", "2026", "9".repeat(30)] {
    expect search_for(tab, "jar {number}").is_empty()
    expect tab.is_visible("No jar matches “jar {number}”.")
  }
}

test "any other search with a number or the word jar matches parts of words" {
  tab = open_tab("/#shelf")
  expect search_for(tab, "2020") == ["Bean · jar 1"]
  for search in ["trail", "jar trail", "jar 1 trail"] {
    expect search_for(tab, search) == ["Bean · jar 1", "Bean · jar 16"]
  }

  for search in ["jar", "2"] { expect search_for(tab, search).size == 16 }
}

test "a jar shows its rate and its count, and whether its variety has to be regrown" {
  tab = open_tab("/#shelf")
  expect tab.texts(css("a[href='#jar-13'] span")) == ["83% of 300 seeds", "Regrow"]

  // The old beans are weak, but their variety has a returned jar.
  expect tab.texts(css("a[href='#jar-1'] span")) == ["34% of 190 seeds"]
}
