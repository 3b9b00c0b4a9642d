// Runs of edits, for the tests of saving and of Undo.
import random
import test_tabs { BrowserTab, css }
import ../page_helpers { prices, towns }

pub const triangle = "/?map=v1_A100x100_B400x100_C250x400_AB3_AC4_BC5"

// Each way in which a change reaches the saved map.
pub type Edit = build | remove | reprice | mistype | undo | redo

// A tab is slow to open, so these tests take a few long runs of edits, and not many short ones.
pub fn edits_from(seed: Int) -> List<Edit> {
  var generator = random.new(seed)
  List.filled_by(15, _ => Edit.all[generator.below(Edit.all.size)])
}

pub fn make(tab: BrowserTab, wanted: Edit) {
  match wanted {
    :build => tab.press("t")
    :remove => if tab.is_visible("Town C") {
      tab.press_in("Town C", "enter")
      tab.press("delete")
    }
    :reprice => type_price(tab, if prices(tab).starts_with("31") { "48" } else { "31" })
    :mistype => type_price(tab, "2.5")
    :undo => tab.press("ctrl+z")
    :redo => tab.press("ctrl+shift+z")
  }
}

// This presses keys, since the field goes partway through if another tab's map is found.
pub fn type_price(tab: BrowserTab, text: Str) {
  tab.press_in(css(".tag[data-link='A–B']"), "enter")
  tab.press_in(css("#price"), "ctrl+a")
  for key in text.chars { tab.press("{key}") }
  tab.press("escape")
}

pub fn drawn_in(tab: BrowserTab) -> Text { "{towns(tab)} {prices(tab)}" }
