import test_tabs { BrowserTab, open_tab }
import ../page_helpers { choose_method, open_map, prices, text_of }

with test_tabs

fn at_town(tab: BrowserTab, name: Str, button: Str) {
  tab.press_in("Town {name}", "enter")
  tab.click(button)
}

test "a new town doesn't take over Prim's run by reusing the letter of an old start" {
  tab = open_tab("/")
  at_town(tab, "K", "Start Prim's method here")
  at_town(tab, "K", "Remove")
  tab.type("Step", "5")
  expect text_of(tab, ".caption h2") == "Accept C–D at 18"
  tab.press("t")
  expect text_of(tab, ".caption h2") == "Accept C–D at 18"
}

test "when a town comes or goes, the run either keeps its verdicts or starts again" {
  // A has no links, so removing it changes none.
  tab = open_tab("/?map=v1_A100x100_B300x100_C500x100_D500x400_E300x400_BC4_CD3_DE2_BE9")
  at_town(tab, each("A", "D"), "Start Prim's method here")
  choose_method(tab, each("Kruskal", "Prim", "Borůvka"))
  for change in ["A", "build", "D", "build", "A", "build"] {
    tab.type("Step", "2")
    verdicts = (prices(tab, ".accepted"), prices(tab, ".rejected"))
    if change == "build" { tab.press("t") } else { at_town(tab, change, "Remove") }
    expect tab.value("Step") == "0"
      or (prices(tab, ".accepted"), prices(tab, ".rejected")) == verdicts
    if change == "build" { expect tab.value("Step") == "2" }
  }
}

test "on a new map, Prim's method starts at the first town" {
  tab = open_tab("/")
  at_town(tab, "C", "Start Prim's method here")
  open_map(tab, "Five towns")
  tab.click("Step forward")
  expect text_of(tab, ".caption h2") == "Start a tree at A"
}
