import random
import test_tabs { css, open_tab }
import ../page_helpers { choose_link, choose_method, prices, square_map, text_of }

with test_tabs

test "whatever is typed, an unfinished run starts again just when a price ends up different" {
  set_time_limit(120s)
  seed = each(0..Method.all.size)
  var generator = random.new(seed)
  tab = open_tab(square_map)
  choose_method(tab, Method.all[seed].title)
  for _ in 0..25 {
    if generator.below(4) > 0 { tab.type("Step", "{1 + generator.below(5)}") }
    (reached, before) = (tab.value("Step"), prices(tab))
    choose_link(tab, ["A–B", "C–D"][generator.below(2)])

    // Each of these may change the price on the way, and some bring it back.
    (price, digit) = (tab.value(css("#price")), "{generator.below(10)}")
    ways: List<List<Text>> = [
      [digit],
      [digit, ".", "5"],
      [digit, "backspace"],
      [digit, "backspace", price],
      [price, digit, "backspace"],
      ["1", "0", "0", "0", digit],
      [digit, "x", "backspace"],
    ]

    tab.press_in(css("#price"), "ctrl+a")
    for key in ways[generator.below(ways.size)] {
      tab.press(key)
      expect tab.value("Step") == if prices(tab) == before { reached } else { "0" }
    }

    tab.click(["Deselect", "Town D"][generator.below(2)])
    expect tab.value("Step") == if prices(tab) == before { reached } else { "0" }
  }
}

test "a run that's finished between two prices stays finished when the first comes back" {
  tab = open_tab(square_map)
  tab.type("Step", "2")
  choose_link(tab, "A–B")
  tab.type(css("#price"), "3")
  tab.click("Finish the run")
  tab.type(css("#price"), "4")
  expect text_of(tab, ".count") == "7 / 7"
}

test "a price that comes back after another link was selected is an edit like any other" {
  tab = open_tab(square_map)
  tab.reload()
  tab.type("Step", "2")
  choose_link(tab, "A–B")
  tab.type(css("#price"), "3")
  expect tab.value("Step") == "0"

  for name in ["C–D", "A–B"] { choose_link(tab, name) }
  tab.type(css("#price"), "4")
  expect tab.value("Step") == "0"
  for price in ["3", "4"] {
    tab.click("Undo")
    expect prices(tab) == "{price} 5 6 7 8 9"
  }

  expect tab.is_disabled("Undo")
}

test "a refused price goes back only as far as the focus, but the step and Undo go further" {
  tab = open_tab(square_map)
  tab.reload()
  tab.type("Step", "2")
  choose_link(tab, "A–B")
  tab.type(css("#price"), "3")
  tab.focus("Deselect")
  tab.type(css("#price"), "2.5")
  expect prices(tab) == "3 5 6 7 8 9" and tab.value("Step") == "0"

  tab.type(css("#price"), "4")
  expect tab.value("Step") == "2" and tab.is_disabled("Undo")
}
