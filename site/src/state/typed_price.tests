import random
import test_tabs { css, open_tab }
import ../page_helpers { choose_link, choose_method, open_finished, prices, square_map, text_of }
import ../rules/methods { Method }
import ./edit_helpers { Edit, make, type_price }

with test_tabs

test "typing a price is one step to undo" {
  tab = open_tab("/")
  choose_link(tab, "A–B")
  tab.type(css("#price"), "345")
  tab.click("Undo")
  expect prices(tab, "[data-link='A–B']") == "12" and tab.is_disabled("Undo")
}

test "a new price in the middle of a run starts it again" {
  tab = open_tab("/")
  tab.type("Step", "5")
  choose_link(tab, "A–B")
  expect text_of(tab, ".count") == "5 / 22"
  expect text_of(tab, ".caption h2") == "A–B at 12 was accepted at step 5"
  tab.type(css("#price"), "1")
  expect text_of(tab, ".count") == "0 / 22"
  tab.click("Finish the run")
  expect text_of(tab, ".caption h2") == "A–B stays accepted up to 14"
  tab.click("Step back")
  expect text_of(tab, ".caption h2") == "Reject E–G at 30"
}

test "a price that isn't allowed is refused, and the field goes back to the real one" {
  set_time_limit(120s)
  tab = open_finished("/")
  choose_link(tab, "A–B")
  for text in ["", "-3", "2.5", "10000", "cheap"] {
    tab.type(css("#price"), text)
    expect tab.is_visible("Use a whole number from 0 to 9999.")
    tab.focus("Deselect")
    expect tab.value(css("#price")) == "12" and prices(tab, ".as-subject") == "12"
  }
}

test "a refused price leaves the run at its step, and a valid one counts without Enter" {
  tab = open_tab(square_map)
  tab.type("Step", "2")
  choose_link(tab, "A–B")
  tab.type(css("#price"), "2.5")
  tab.click("Deselect")
  expect prices(tab) == "4 5 6 7 8 9" and tab.value("Step") == "2"
  expect text_of(tab, ".caption h2") == "Accept B–C at 5"

  choose_link(tab, "A–B")
  tab.type(css("#price"), "3")
  tab.click("Town D")
  expect prices(tab) == "3 5 6 7 8 9" and tab.value("Step") == "0"
}

test "a price that's refused leaves nothing to undo, and keeps what could be redone" {
  tab = open_tab("/")
  for wanted in [Edit.build, :undo] { make(tab, wanted) }
  type_price(tab, "2.5")
  expect tab.is_disabled("Undo") and tab.is_enabled("Redo")
  type_price(tab, "25")
  expect prices(tab).starts_with("25 ") and tab.is_enabled("Undo") and tab.is_disabled("Redo")
}

test "a refused price goes back only as far as the focus, but the step and Undo go further" {
  tab = open_tab(square_map)
  tab.reload()
  tab.type("Step", "2")
  choose_link(tab, "A–B")
  tab.type(css("#price"), "3")
  tab.focus("Deselect")
  tab.type(css("#price"), "2.5")
  expect prices(tab) == "3 5 6 7 8 9" and tab.value("Step") == "0"

  tab.type(css("#price"), "4")
  expect tab.value("Step") == "2" and tab.is_disabled("Undo")
}

test "a run that's finished between two prices stays finished when the first comes back" {
  tab = open_tab(square_map)
  tab.type("Step", "2")
  choose_link(tab, "A–B")
  tab.type(css("#price"), "3")
  tab.click("Finish the run")
  tab.type(css("#price"), "4")
  expect text_of(tab, ".count") == "7 / 7"
}

test "a price that comes back after another link was selected is an edit like any other" {
  tab = open_tab(square_map)
  tab.reload()
  tab.type("Step", "2")
  choose_link(tab, "A–B")
  tab.type(css("#price"), "3")
  expect tab.value("Step") == "0"

  for name in ["C–D", "A–B"] { choose_link(tab, name) }
  tab.type(css("#price"), "4")
  expect tab.value("Step") == "0"
  for price in ["3", "4"] {
    tab.click("Undo")
    expect prices(tab) == "{price} 5 6 7 8 9"
  }

  expect tab.is_disabled("Undo")
}

test "whatever is typed, an unfinished run starts again just when a price ends up different" {
  set_time_limit(120s)
  seed = each(0..Method.all.size)
  var generator = random.new(seed)
  tab = open_tab(square_map)
  choose_method(tab, Method.all[seed].title)
  for _ in 0..25 {
    if generator.below(4) > 0 { tab.type("Step", "{1 + generator.below(5)}") }
    (reached, before) = (tab.value("Step"), prices(tab))
    choose_link(tab, ["A–B", "C–D"][generator.below(2)])

    // Each of these may change the price on the way, and some bring it back.
    (price, digit) = (tab.value(css("#price")), "{generator.below(10)}")
    ways: List<List<Text>> = [
      [digit],
      [digit, ".", "5"],
      [digit, "backspace"],
      [digit, "backspace", price],
      [price, digit, "backspace"],
      ["1", "0", "0", "0", digit],
      [digit, "x", "backspace"],
    ]

    tab.press_in(css("#price"), "ctrl+a")
    for key in ways[generator.below(ways.size)] {
      tab.press(key)
      expect tab.value("Step") == if prices(tab) == before { reached } else { "0" }
    }

    tab.click(["Deselect", "Town D"][generator.below(2)])
    expect tab.value("Step") == if prices(tab) == before { reached } else { "0" }
  }
}
