import test_tabs { BrowserTab, css, open_blank_tab, open_tab }
import ./rules/network { Network }
import ./rules/notation

// Its answer is A–B, B–C and C–D, for 15.
pub const square_map = "/?map=v1_A300x100_B700x100_C700x500_D300x500_AB4_BC5_CD6_AD7_AC8_BD9"

// With B–D ticked, its answer is A–B, B–C and B–D, for 18.
pub const ticked_square_map = "{square_map}m"

// Two towns, and a link at 30.
pub const pair_map = "/?map=v1_A100x100_B400x100_AB30"

pub fn address_of(drawn: Network) -> Text { "/?map={notation.write(drawn)}" }

// The prices on the map that have these classes, in the order that their links were drawn.
pub fn prices(tab: BrowserTab, classes: Str = "") -> Text {
  tab.texts(css(".tag{classes}")).join(" ")
}

pub fn towns(tab: BrowserTab, classes: Str = "") -> Text {
  tab.texts(css(".town{classes}")).join("")
}

pub fn text_of(tab: BrowserTab, selector: Str) -> Text { tab.texts(css(selector)).join(" | ") }

pub fn has_total(tab: BrowserTab, total: Int) -> Bool {
  text_of(tab, ".subtotal") == "Total {total} | Total {total} | Total {total}"
}

pub fn saved_text(tab: BrowserTab) -> Text {
  tab.stored(:unsent, "network") else panic("nothing is saved")
}

pub fn copied_working(tab: BrowserTab) -> Text {
  tab.click("Copy the working")
  tab.copied() else panic("nothing was copied")
}

pub fn choose_method(tab: BrowserTab, title: Str) { tab.click(css("[role=tab]", showing: title)) }

pub fn choose_link(tab: BrowserTab, name: Str) { tab.click(css(".tag[data-link='{name}']")) }

pub const tick_box = "Must be built"

pub fn slide_price(tab: BrowserTab, name: Str, price: Int) {
  choose_link(tab, name)
  tab.type("Try another price", "{price}")
}

pub fn move_pointer(tab: BrowserTab, to: (Int, Int)) {
  tab.point_at(css("#map"), F64(to.0), F64(to.1))
}

pub fn start_drag(tab: BrowserTab, from: (Int, Int), to: (Int, Int)) {
  move_pointer(tab, from)
  tab.pointer_down()
  move_pointer(tab, to)
}

pub fn drag(tab: BrowserTab, from: (Int, Int), to: (Int, Int)) {
  start_drag(tab, from, to)
  tab.pointer_up()
}

pub fn click_at(tab: BrowserTab, at: (Int, Int)) { drag(tab, at, at) }

pub fn open_map(tab: BrowserTab, title: Str) {
  tab.click("New map")
  tab.click(title)
}

pub fn open_finished(address: Str) -> BrowserTab {
  tab = open_tab(address)
  tab.click("Go to the end")
  tab
}

// A touch screen has larger text and buttons than a window of the same size.
pub fn open_touch_screen(address: Str, width: Int, height: Int) -> BrowserTab {
  tab = open_blank_tab()
  tab.add_touch_screen()
  tab.resize(width, height)
  tab.visit(address)
  tab
}

pub fn open_window(address: Str, width: Int, height: Int, has_touch: Bool) -> BrowserTab {
  if has_touch { return open_touch_screen(address, width, height) }
  tab = open_tab(address)
  tab.resize(width, height)
  tab
}

// The field in the "Type the map" box.
pub const map_box_field = "Towns and links"

pub fn fill_map_box(tab: BrowserTab, text: Str) {
  tab.type(map_box_field, "")
  tab.paste(map_box_field, text)
}

pub fn type_map(tab: BrowserTab, text: Str, button: Str) {
  tab.click("Type the map")
  fill_map_box(tab, text)
  tab.click(button)
}

// The least width that's allowed, and those on each side of where the layout changes.
pub const widths = [360, 599, 600, 899, 900, 920, 1000, 1019, 1020, 1199, 1200, 1920]
