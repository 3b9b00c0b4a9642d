import test_tabs { BrowserTab, open_tab }
import ../page_helpers { text_of }

with test_tabs

fn at_town(tab: BrowserTab, name: Str, button: Str) {
  tab.press_in("Town {name}", "enter")
  tab.click(button)
}

test "a new town doesn't take over Prim's run by reusing the letter of an old start" {
  tab = open_tab("/")
  at_town(tab, "K", "Start Prim's method here")
  at_town(tab, "K", "Remove")
  tab.type("Step", "5")
  expect text_of(tab, ".caption h2") == "Accept C–D at 18"
  tab.press("t")
  expect text_of(tab, ".caption h2") == "Accept C–D at 18"
}
