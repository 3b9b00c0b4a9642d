import test_tabs { open_tab }
import ./edit_helpers { drawn_in, edits_from, make, triangle }

with test_tabs

test "Undo and Redo go through a plain list of the different maps that edits have left" {
  tab = open_tab(triangle)
  tab.reload()
  var maps: List<Text> = [drawn_in(tab)], at = 0
  for wanted in edits_from(each(0..6)) {
    make(tab, wanted)
    match wanted {
      :undo => at = max(at - 1, 0)
      :redo => at = min(at + 1, maps.size - 1)
      else => if drawn_in(tab) != maps[at] {
        at += 1
        maps.truncate(at)
        maps.push(drawn_in(tab))
      }
    }

    expect drawn_in(tab) == maps[at]
    expect tab.is_enabled("Undo") == (at > 0) and tab.is_enabled("Redo") == (at < maps.size - 1)
  }
}
