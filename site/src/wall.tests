import test_tabs { BrowserTab, css }
import ./helpers { DrawnTile, drawn_tiles, home_risings, open_voyage, tile_under }

with test_tabs

fn drawn_risings(tab: BrowserTab, tiles: [DrawnTile]) -> List<Int> {
  [1, 2, 3, 4].filter_map(nth => tile_under(tab, tiles, ".rising:nth-child({nth})"))
}

test "the wall has four glazed years with a rising in each, and then a blank one" {
  tab = open_voyage()
  tiles = drawn_tiles(tab)
  expect tiles.size == 1825 and drawn_risings(tab, tiles) == home_risings
  expect tiles[..1460].all(tile => tile.lightness < 60.0)
  expect tiles[1460..].all(tile => tile.lightness > 80.0)

  // This moon starts 11.9 nights old, so it's full on night 3 and new on night 18.
  expect tiles[3].lightness == 57.0 and tiles[18].lightness == 15.0
}
