import test_tabs { open_tab }
import ../page_helpers {
  choose_method, copied_working, open_map, prices, slide_price, square_map, text_of,
}

with test_tabs

test "a copied address opens the same map for a friend" {
  tab = open_tab("/")
  open_map(tab, "Five towns")
  tab.click("Share")
  address = tab.copied() else panic("nothing was copied")
  query = address.cut('?').1 else panic("the address has no map")
  expect prices(open_tab("/?{query}", browser: "friend")) == "4 5 1 7 9 2"
}

test "the working is the whole run at the real prices, whichever step is showing" {
  expected = """
    Kruskal's method
    1. Accept A–B at 4 (divide around A)
    2. Accept B–C at 5 (divide around C)
    3. Accept C–D at 6 (divide around D)
    4. Reject A–D at 7 (loop A–B–C–D–A)
    5. Reject A–C at 8 (loop A–B–C–A)
    6. Reject B–D at 9 (loop B–C–D–B)
    7. The 4 towns are joined by 3 links, for a total of 15
    Accepted in order: A–B, B–C, C–D
    """

  tab = open_tab(square_map)
  if each(false, true) {
    tab.type("Step", "2")
    expect copied_working(tab) == expected and tab.value("Step") == "2"
  } else {
    tab.click("Go to the end")
    slide_price(tab, "A–B", 8)
    tab.press_in("Copy the working", "enter")
    expect tab.copied() == expected and tab.is_visible("Trying 8 in place of 4")
  }
}

test "the working has the page's own steps, from Prim's chosen start" {
  set_time_limit(120s)
  tab = open_tab("/?map=v1_A100x100_B300x100_C500x100_D500x400_E300x400_DE2_AB4_CE9_CD3")
  tab.press_in("Town D", "enter")
  tab.click("Start Prim's method here")
  method = each("Kruskal", "Prim", "Borůvka")
  choose_method(tab, method)
  working = copied_working(tab)
  lines = working.lines()
  expect lines[0] == "{method}'s method"
  for step in 1..lines.size - 1 {
    tab.type("Step", "{step}")
    (headline, reason) = lines[step].trim_suffix(")").cut_text(" (")
    expect headline == "{step}. {text_of(tab, ".caption h2")}"
    if reason is some(words) { expect text_of(tab, ".caption p").contains(words) }
  }

  expect tab.is_disabled("Step forward")
}

test "there's no working to copy on a map without links" {
  expect open_tab(each("/?map=v1", "/?map=v1_A100x100_B400x100")).is_disabled("Copy the working")
}
