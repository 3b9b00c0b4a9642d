import test_tabs { BrowserTab, css, open_tab }
import ../drawing/map_helpers { scattered }
import ../page_helpers {
  address_of, choose_link, choose_method, drag, has_total, open_finished, open_map, prices,
  saved_text, slide_price, square_map, text_of, tick_box, towns,
}
import ../rules/notation

with test_tabs

test "the page follows a tried price, until another link is selected" {
  tab = open_finished(square_map)
  slide_price(tab, "A–B", 8)
  expect tab.is_visible("Trying 8 in place of 4") and tab.value(css("#price")) == "4"
  expect tab.is_visible("Link A–B at 8, rejected") and tab.is_visible("Link A–D at 7, accepted")
  expect has_total(tab, 18)

  choose_link(tab, "A–B")
  expect tab.is_visible("Trying 8 in place of 4")

  choose_link(tab, "B–C")
  expect tab.is_visible("Link A–B at 4, accepted") and has_total(tab, 15)
  expect text_of(tab, ".caption h2") == "B–C stays accepted up to 6"
}

test "a tried price isn't shared, seen by another tab or saved" {
  tab = open_finished(square_map)
  slide_price(tab, "A–B", 8)
  tab.click("Share")
  expect tab.copied() is some(address) and address.ends_with(square_map)
  expect prices(open_tab("/")) == "4 5 6 7 8 9" and tab.is_visible("Trying 8 in place of 4")
  tab.reload()
  tab.click("Go to the end")
  expect has_total(tab, 15)
}

test "a kept price is one step to undo, and one that's put back leaves Redo working" {
  tab = open_finished(square_map)
  slide_price(tab, "A–B", 7)
  expect tab.is_visible("Link A–B at 7, accepted") and has_total(tab, 18)
  tab.type("Try another price", "8")
  tab.click("Keep this price")
  expect text_of(tab, ".caption h2") == "A–B stays rejected down to 8"
  expect tab.value(css("#price")) == "8" and tab.is_focused("Try another price")
  expect prices(open_tab("/")) == "8 5 6 7 8 9"
  tab.click("Undo")
  expect prices(tab) == "4 5 6 7 8 9" and has_total(tab, 15)

  slide_price(tab, "B–C", 7)
  expect has_total(tab, 17)
  tab.click("Put it back")
  expect text_of(tab, ".caption h2") == "B–C stays accepted up to 6"
  expect tab.value("Try another price") == "5" and tab.is_focused("Try another price")
  tab.click("Redo")
  expect prices(tab) == "8 5 6 7 8 9" and has_total(tab, 18)
}

test "Undo only ends a trial, and a typed price ends it first" {
  tab = open_finished(square_map)
  choose_link(tab, "C–D")
  tab.type(css("#price"), "3")
  expect has_total(tab, 12)
  slide_price(tab, "A–B", 8)
  expect has_total(tab, 15)
  tab.click("Undo")
  expect prices(tab) == "4 5 3 7 8 9" and has_total(tab, 12)

  tab.type("Try another price", "8")
  tab.type(css("#price"), "2")
  expect not tab.is_visible("Put it back") and has_total(tab, 10)
  tab.click("Undo")
  expect prices(tab) == "4 5 3 7 8 9"
}

test "a price that's kept is a step of its own, between two that are typed" {
  tab = open_finished(square_map)
  choose_link(tab, "A–B")
  tab.type(css("#price"), "3")
  tab.type("Try another price", "8")
  tab.click("Keep this price")
  tab.type(css("#price"), "2")
  for price in ["8", "3", "4"] {
    tab.click("Undo")
    expect prices(tab) == "{price} 5 6 7 8 9"
  }
}

test "a trial shows every verdict, total and range just as typing that price does" {
  set_time_limit(120s)
  drawn = scattered(each(0..3))
  address = address_of(drawn)
  (trying, typing) = (open_tab(address), open_tab(address, browser: "typing"))
  for tab in [trying, typing] { tab.click("Go to the end") }
  for link in drawn.links[..min(drawn.links.size, 3)] {
    for tab in [trying, typing] {
      tab.press_in(css(".tag[data-link='{link.name()}']"), "enter")
    }

    for key in ["home", "end", "left"] {
      trying.press_in("Try another price", key)
      typing.type(css("#price"), trying.value("Try another price"))
      for part in [".tag", ".tag.accepted", ".explanation", ".zones", ".subtotal", "td"] {
        expect text_of(trying, part) == text_of(typing, part)
      }

      expect saved_text(trying) == "\"{notation.write(drawn)}\""
    }

    typing.type(css("#price"), "{link.price}")
  }
}

// What a student can do next, apart from keeping the price.
type Move =
  | put_back
  | slide_back
  | undo
  | redo
  | deselect
  | select_town
  | step_back
  | change_method
  | build
  | link
  | drag_town
  | remove
  | retype
  | mistype
  | tick
  | new_map
  | other_tab
  | reload

fn make(tab: BrowserTab, wanted: Move) {
  match wanted {
    :put_back => tab.click("Put it back")
    :slide_back => tab.type("Try another price", "12")
    :undo => tab.click("Undo")
    :redo => tab.click("Redo")
    :deselect => tab.press("escape")
    :select_town => tab.click("Town C")
    :step_back => tab.click("Step back")
    :change_method => choose_method(tab, "Prim")
    :build => tab.press_in(css("#map"), "t")
    :link => drag(tab, (280, 305), (510, 390))
    :drag_town => {
      tab.click("Move")
      drag(tab, (280, 305), (330, 305))
    }
    :remove => tab.click("Remove")
    :retype => tab.paste(css("#price"), "12")
    :mistype => tab.type(css("#price"), "x")
    :tick => tab.click(tick_box)
    :new_map => open_map(tab, "Five towns")
    :other_tab => tab.store(:unsent, "network", `"v1_A100x100_B400x100_AB30"`)
    :reload => tab.reload()
  }
}

test "whatever follows a trial, the page goes on as one does that never had it" {
  set_time_limit(120s)
  (tried, untried) = (open_tab("/"), open_tab("/", browser: "untried"))
  for tab in [tried, untried] {
    // This leaves something to redo, and nothing to undo.
    for key in ["end", "t", "ctrl+z"] { tab.press(key) }
    choose_link(tab, "A–B")
  }

  tried.type("Try another price", "20")
  expect tried.is_visible("Trying 20 in place of 12")
  wanted = Move.all[each(0..Move.all.size)]
  make(tried, wanted)
  if wanted is not :put_back | :slide_back | :undo { make(untried, wanted) }

  for key in ["ctrl+z", "ctrl+shift+z", "escape"] {
    for part in [".stage", ".sidebar", ".toolbar :disabled"] {
      expect text_of(tried, part) == text_of(untried, part)
    }

    expect saved_text(tried) == saved_text(untried)
    for tab in [tried, untried] { tab.press(key) }
  }
}

test "an edit that's refused still ends a trial, and leaves nothing to undo" {
  set_time_limit(120s)
  tab = open_tab(square_map)
  for _ in 0..22 { tab.press("t") }
  tab.click("Go to the end")
  expect text_of(tab, ".caption h2") == "23 trees with 3 links, for a total of 15"
  slide_price(tab, "A–B", 8)
  expect has_total(tab, 18)

  tab.press_in(css("#map"), "t")
  expect tab.is_visible("The map is full: it has a town for every letter.")
  expect not tab.is_visible("Trying 8 in place of 4") and has_total(tab, 15)
  tab.click("Undo")
  expect towns(tab) == "ABCDEFGHIJKLMNOPQRSTUVWXY"
}
