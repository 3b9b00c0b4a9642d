import test_tabs { css, open_tab }
import ../page_helpers { choose_link, choose_method, prices, start_drag, text_of, towns }

with test_tabs

test "the arrows step, unless a tab or a slider has the focus" {
  tab = open_tab("/")
  tab.press("right")
  tab.press_in("Step", "right")
  expect text_of(tab, ".count") == "2 / 22"

  choose_method(tab, "Kruskal")
  tab.press("right")
  expect text_of(tab, ".caption h2") == "Accept A–B at 12"

  tab.click("Go to the end")
  choose_link(tab, "A–B")
  tab.press_in("Try another price", "left")
  expect prices(tab, ".as-subject") == "11"
}

test "keys build, remove and undo, but not while a price is being typed or a menu is open" {
  tab = open_tab("/")
  tab.press("t")
  tab.press_in("Town B", "enter")
  tab.press("delete")
  expect towns(tab) == "ACDEFGHIJKLM"
  tab.press("ctrl+z")

  choose_link(tab, "A–B")
  tab.press_in(css("#price"), "delete")
  tab.click("New map")
  tab.press("t")
  expect towns(tab) == "ABCDEFGHIJKLM" and tab.count(css(".tag")) == 21
}

test "Escape calls off a drag, and so does undoing the town that it began at" {
  tab = open_tab("/")
  page_helpers.click_at(tab, (900, 530))
  start_drag(tab, (900, 530), (680, 485))
  tab.press(each("escape", "ctrl+z"))
  tab.pointer_up()
  expect tab.count(css(".tag")) == 21 and tab.count(css(".sketch")) == 0
}

test "the help lists the keys" {
  tab = open_tab("/")
  tab.click("Help")
  expect tab.is_visible("Build a town")
  tab.click("Close")
  expect not tab.is_visible("Build a town")
}

test "the keys work straight after a link is drawn" {
  tab = open_tab("/")
  page_helpers.drag(tab, (280, 305), (510, 390))
  tab.press("ctrl+z")
  expect tab.count(css(".tag")) == 21

  page_helpers.drag(tab, (280, 305), (510, 390))
  for key in ["1", "enter", "right"] { tab.press(key) }
  expect text_of(tab, ".caption h2") == "Accept C–G at 1"
}

test "a town can be selected with Space and moved, without a pointer" {
  tab = open_tab("/")
  tab.press_in("Town C", "space")
  tab.press("shift+right")
  expect (towns(tab, ".selected"), tab.attribute("Town C", "transform") else "")
    == ("C", "translate(300 305)")
}
