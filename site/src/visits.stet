// A visit is a run of this site's pages in a tab's history, with no other site between them.
//
// Chromium gives each visit a copy of the tab's storage. While any of that visit's pages is in its
// memory, not even a reload updates the copy. So once another visit shows the same voyage, those
// pages have to go. Back or Forward then loads one afresh, with the latest progress.
import browser
import ./game

task take_over_the_voyage {
  restart on game.link

  if not window.supports("navigation") { return }
  visit = window.navigation.entries().first()?.key else return

  // A browser that refuses storage may refuse this too, and then there's no save to be stale.
  channel = BroadcastChannel(visit) catch _ { return }

  // Chromium drops a page from its memory rather than wake it for a message.
  channel.on_message(_ => {})
  key = "visit {game.link}"
  if Storage.get(:tab, key) is some(other) and other != visit {
    BroadcastChannel(other).post_message(none)
  }

  _ = Storage.set(:tab, key, visit)
}
