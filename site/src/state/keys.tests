import test_tabs { css, open_tab, wait }
import ../page_helpers {
  choose_link, choose_method, click_at, drag, prices, saved_text, square_map, start_drag, text_of,
  towns,
}

with test_tabs

test "the arrows step, unless a tab or a slider has the focus" {
  tab = open_tab("/")
  tab.press("right")
  tab.press_in("Step", "right")
  expect text_of(tab, ".count") == "2 / 22"

  choose_method(tab, "Kruskal")
  tab.press("right")
  expect text_of(tab, ".caption h2") == "Accept A–B at 12"

  tab.click("Go to the end")
  choose_link(tab, "A–B")
  tab.press_in("Try another price", "left")
  expect prices(tab, ".as-subject") == "11"
}

test "keys build, remove and undo, but not while a price is being typed or a menu is open" {
  tab = open_tab("/")
  tab.press("t")
  tab.press_in("Town B", "enter")
  tab.press("delete")
  expect towns(tab) == "ACDEFGHIJKLM"
  tab.press("ctrl+z")

  choose_link(tab, "A–B")
  tab.press_in(css("#price"), "delete")
  tab.click("New map")
  tab.press("t")
  expect towns(tab) == "ABCDEFGHIJKLM" and tab.count(css(".tag")) == 21
}

test "Escape calls off a drag, and so does undoing the town that it began at" {
  tab = open_tab("/")
  click_at(tab, (900, 530))
  start_drag(tab, (900, 530), (680, 485))
  tab.press(each("escape", "ctrl+z"))
  tab.pointer_up()
  expect tab.count(css(".tag")) == 21 and tab.count(css(".sketch")) == 0
}

test "the keys work straight after a link is drawn" {
  tab = open_tab("/")
  drag(tab, (280, 305), (510, 390))
  tab.press("ctrl+z")
  expect tab.count(css(".tag")) == 21

  drag(tab, (280, 305), (510, 390))
  for key in ["1", "enter", "right"] { tab.press(key) }
  expect text_of(tab, ".caption h2") == "Accept C–G at 1"
}

test "a town can be selected with Space and moved, without a pointer" {
  tab = open_tab("/")
  tab.press_in("Town C", "space")
  tab.press("shift+right")
  expect (towns(tab, ".selected"), tab.attribute("Town C", "transform") else "")
    == ("C", "translate(300 305)")
}

test "with every tool, Enter and Space do what a click does to a town or a link" {
  (by_hand, by_keys) = (open_tab("/"), open_tab("/", browser: "keys"))
  key = each("enter", "space")
  for tool in Tool.all {
    for tab in [by_hand, by_keys] { tab.click(tool.label) }
    for target in ["Town C", "Link A–B at 12, undecided"] {
      by_hand.click(target)
      by_keys.press_in(target, key)
      expect by_keys.screen() == by_hand.screen()
    }
  }
}

test "Shift and an arrow do what a short drag does, up to an edge or another town" {
  start = "/?map=v1_A50x100_B140x100_AB1"
  (by_hand, by_keys) = (open_tab(start), open_tab(start, browser: "keys"))
  for tab in [by_hand, by_keys] {
    tab.click("Move")
    tab.click("Step forward")
    tab.press_in("Town A", "enter")
  }

  for (key, from, to) in [
    ("right", (50, 100), (70, 100)),
    ("right", (70, 100), (90, 100)),
    ("down", (70, 100), (70, 120)),
    ("left", (70, 120), (50, 120)),
    ("left", (50, 120), (30, 120)),
    ("up", (40, 120), (40, 100)),
  ] {
    drag(by_hand, from, to)
    by_keys.press("shift+{key}")
    expect saved_text(by_keys) == saved_text(by_hand)
  }

  expect by_keys.attribute("Town A", "transform") == "translate(40 100)"
  expect by_keys.value("Step") == "1"
}

test "keys play and pause, go to the start, choose a tool and remove a town" {
  set_time_limit(120s)
  tab = open_tab(square_map)
  tab.type("Speed", "Slow")
  tab.press_in(css("#map"), "p")
  expect text_of(tab, ".count") == "1 / 7"
  wait(3s)
  expect text_of(tab, ".count") == "1 / 7"
  wait(1s)
  expect text_of(tab, ".count") == "2 / 7"
  tab.press("p")
  wait(10s)
  expect text_of(tab, ".count") == "2 / 7"
  tab.press("home")
  expect text_of(tab, ".count") == "0 / 7"

  for (key, tool) in [("m", "Move"), ("e", "Erase"), ("d", "Draw")] {
    tab.press(key)
    expect text_of(tab, ".toolbar [aria-pressed=true]") == tool
  }

  tab.click("Town D")
  tab.press("backspace")
  expect towns(tab) == "ABC" and prices(tab) == "4 5 8"
}
