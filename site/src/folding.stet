// How the wall is folded, and how much room it has.
import page
import ./atlas
import ./game
import ./layout { Layout }

var size = (900.0, 520.0)

pub live width = atlas.opening_fold(game.reef)
pub live layout = Layout { fold: @width, width: @size.0, height: @size.1 }

task measure {
  await page.watch_rect("#wall", found => {
    if found is some(box) and box.width > 100.0 { @size = (box.width, box.height) }
  })
}
