import test_tabs { css, wait }
import ./helpers { attribute, drawn_tiles, open_voyage, point_at_night, tile_under }

with test_tabs

test "left alone, the lagoon drifts up to the first rising and stays there" {
  tab = open_voyage()
  wait(20s)
  expect tab.texts(css(".caption > *"))
    == ["4 October, year 1", "The palolo have risen! Moon 22 nights old, last quarter."]
}

test "the lagoon shows the moon of the tile under the pointer" {
  tab = open_voyage()
  point_at_night(tab, 3)
  wait(1s)
  expect tab.texts(css(".caption > *"))
    == ["4 January, year 1", "Empty water. Moon 14 nights old, full."]
  full = tab.bounding_box(css(".moon .lit"))
  expect full.width.is_near(full.height, 1.0)

  // At the last quarter, only the right half is lit.
  point_at_night(tab, 10)
  half = tab.bounding_box(css(".moon .lit"))
  expect half.x.is_near(full.x + full.width / 2.0, 3.0)
    and half.width.is_near(full.width / 2.0, 3.0)

  // A young crescent keeps to the left half.
  point_at_night(tab, 21)
  crescent = tab.bounding_box(css(".moon .lit"))
  expect crescent.x.is_near(full.x, 1.0) and crescent.width.is_near(full.width / 2.0, 1.0)
}

test "next year's tiles give nothing away" {
  tab = open_voyage()
  point_at_night(tab, 1753)
  expect tab.texts(css(".caption > *")) == ["21 October, year 5", "Still to come"]
  expect tab.count(css(".moon")) == 0 and tab.count(css(".cloud")) == 1
  expect attribute(tab, css(".moonglade"), "opacity") == "0"
}

test "the arrow keys scrub by a night or a row, and stop at the end of the wall" {
  tab = open_voyage()
  point_at_night(tab, 0)
  for key in ["left", "up", "down", "down", "right"] { tab.press_in(css("#wall"), key) }
  expect tile_under(tab, drawn_tiles(tab), ".cursor") == 81
  expect tab.texts(css(".cursor text")) == ["23 March"]
}
