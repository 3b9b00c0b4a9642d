import test_tabs { open_tab }

with test_tabs

test "a long price between two close towns can be read in full" {
  tab = open_tab("/?map=v1_G600x400_H660x400_GH1234")
  price = tab.bounding_box("Link G–H at 1234, undecided")
  expect not price.overlaps(tab.bounding_box("Town G"))
    and not price.overlaps(tab.bounding_box("Town H"))
}
