// Where Prim's method starts, as the map changes.
import random
import test_tabs { BrowserTab, open_tab }
import ../page_helpers {
  choose_method, copied_working, map_box_field, open_map, prices, square_map, text_of, towns,
  type_map,
}
import ../rules/helpers { town }
import ../rules/links { Town, letter }
import ../typing/reader { read_problem }
import ../words/working { working_for }

with test_tabs

fn at_town(tab: BrowserTab, name: Str, button: Str) {
  tab.press_in("Town {name}", "enter")
  tab.click(button)
}

fn starts_at(tab: BrowserTab, name: Str) -> Bool {
  choose_method(tab, "Prim")
  copied_working(tab).starts_with("Prim's method\n1. Start a tree at {name}\n")
}

test "Prim's method can start at any town, and survives that town's removal" {
  tab = open_tab("/")
  tab.click("Town K")
  expect text_of(tab, ".caption p").starts_with("Its cheapest link is K–L at 15")
  tab.click("Start Prim's method here")
  expect towns(tab, ".inside") == "K" and text_of(tab, "#queue .name") == "K–L | I–K | H–K"

  tab.click("Town K")
  tab.click("Remove")
  tab.click("Step forward")
  expect text_of(tab, ".caption h2") == "Start a tree at A"
}

test "a new town doesn't take over Prim's run by reusing the letter of an old start" {
  tab = open_tab("/")
  at_town(tab, "K", "Start Prim's method here")
  at_town(tab, "K", "Remove")
  tab.type("Step", "5")
  expect text_of(tab, ".caption h2") == "Accept C–D at 18"
  tab.press("t")
  expect text_of(tab, ".caption h2") == "Accept C–D at 18"
}

test "when a town comes or goes, the run either keeps its verdicts or starts again" {
  // A has no links, so removing it changes none.
  tab = open_tab("/?map=v1_A100x100_B300x100_C500x100_D500x400_E300x400_BC4_CD3_DE2_BE9")
  at_town(tab, each("A", "D"), "Start Prim's method here")
  choose_method(tab, each("Kruskal", "Prim", "Borůvka"))
  for change in ["A", "build", "D", "build", "A", "build"] {
    tab.type("Step", "2")
    verdicts = (prices(tab, ".accepted"), prices(tab, ".rejected"))
    if change == "build" { tab.press("t") } else { at_town(tab, change, "Remove") }
    expect tab.value("Step") == "0"
      or (prices(tab, ".accepted"), prices(tab, ".rejected")) == verdicts
    if change == "build" { expect tab.value("Step") == "2" }
  }
}

test "on a new map, Prim's method starts at the first town" {
  tab = open_tab("/")
  at_town(tab, "C", "Start Prim's method here")
  open_map(tab, "Five towns")
  tab.click("Step forward")
  expect text_of(tab, ".caption h2") == "Start a tree at A"
}

test "Prim's start goes back with Undo, and a chosen one holds until its town is removed" {
  set_time_limit(120s)
  tab = open_tab(square_map)
  at_town(tab, "A", "Remove")
  expect starts_at(tab, "B")
  tab.click("Undo")
  expect starts_at(tab, "A")
  tab.reload()
  expect starts_at(tab, "A")

  at_town(tab, "C", "Start Prim's method here")
  at_town(tab, "A", "Remove")
  tab.click("Undo")
  expect copied_working(tab).ends_with("\nAccepted in order: B–C, A–B, C–D")
  at_town(tab, "C", "Remove")
  tab.click("Undo")
  expect starts_at(tab, "A")
}

test "Prim's method starts at the first town that has a link, as the map now stands" {
  set_time_limit(120s)
  tab = open_tab("/")
  type_map(tab, "BC1, CD2", "Open as a new map")
  type_map(tab, "AB3, BC1, CD2", "Change this map")
  expect starts_at(tab, "A")
  expect copied_working(tab).ends_with("a total of 6\nAccepted in order: A–B, B–C, C–D")
  type_map(tab, "A, BC1, CD2", "Change this map")
  expect starts_at(tab, "B")
  expect copied_working(tab).ends_with("a total of 3\nAccepted in order: B–C, C–D")
}

// A lone town, and some of the links between A and E.
fn small_list(edit generator: random.Rng) -> Text {
  entries = generator.sample(["AB3", "AD1", "BC2*", "BE2", "CD4", "DE1"], 1 + generator.below(3))
  "{letter(generator.below(5))}, {entries.join(", ")}"
}

test "however a map was come by, only it and a chosen start decide Prim's working" {
  set_time_limit(120s)
  var generator = random.new(each(0..4))
  tab = open_tab(square_map)
  var chosen: Town? = none
  for _ in 0..16 {
    names = towns(tab)
    at = generator.below(names.size)
    name = names[at..at + 1]
    match generator.below(9) {
      0 | 1 if names.size > 1 => at_town(tab, name, "Remove")
      2 if tab.is_enabled("Undo") => tab.click("Undo")
      3 if tab.is_enabled("Redo") => tab.click("Redo")
      4 => tab.press("t")
      5 => {
        at_town(tab, name, "Start Prim's method here")
        chosen = town(name)
      }
      6 => {
        type_map(tab, small_list(edit generator), "Open as a new map")
        if tab.is_visible("Keep mine") { tab.click("Open") }
        chosen = none
      }
      else => type_map(tab, small_list(edit generator), "Change this map")
    }

    tab.click("Type the map")
    problem = read_problem(tab.value(map_box_field))
    tab.click("Cancel")
    if chosen is some(it) and not problem.towns.has(it) { chosen = none }
    first = chosen else problem.links.map(link => link.a).min() else continue
    choose_method(tab, "Prim")
    expect copied_working(tab) == working_for(problem, :prim, first)
    tab.type("Step", "1")
    expect text_of(tab, ".caption h2") == "Start a tree at {letter(first)}"
  }
}
