import test_tabs { css, open_tab }
import ./rules/crops { Crop }

with test_tabs

test "the tick for a second year starts ticked just for the crops that take two" {
  expect Crop.all.filter(it => it.is_biennial()).map(it => it.name).join(" ")
    == "beet cabbage carrot chard kale leek onion parsley parsnip turnip"

  tab = open_tab("/")
  name = each("Hollow Crown", "Glass Gem")
  tab.click("Send to a grower: {name}")
  expect tab.is_checked("Seeds in its second year") == (name == "Hollow Crown")
}

test "the form says when seed will join a grow-out, whose due date stays" {
  tab = open_tab("/")
  tab.click("Send to a grower: Fish")
  tab.type("Grower", "deon")
  tab.click("Seeds in its second year")
  expect tab.texts(css("#joins")) == ["This joins Deon's grow-out, which stays due Dec 31, 2027."]
  tab.type("Sent on", "2026-08-31")
  expect tab.count(css("#joins")) == 0
}
