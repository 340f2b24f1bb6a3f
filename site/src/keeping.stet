// How the tab holds on to its voyage through a reload, Back or Forward. The address names the
// voyage, and storage that's this tab's alone has its progress.
import browser
import json
import router
import ./game
import ./voyage { Progress, Sea, Voyage }

const progress_key = "voyage"

pub live link: Href = if game.sea == :open {
  "?voyage={game.current.number}&sea=open"
} else {
  "?voyage={game.current.number}"
}

// This is false while the tab is hidden or the page is in the browser's memory, and until the page
// has caught up with what was kept meanwhile.
var is_up_to_date = true

// A page that has just been loaded starts with this.
pub fn opening_voyage() -> Voyage {
  number = router.query("voyage")?.to_int()
  sea: Sea = if router.query("sea") == "open" { :open } else { :calm }
  voyage.arrive(number, sea, recall(), game.random_number())
}

task name_the_voyage {
  // Back can change the address without loading the page, if a fragment was added to it.
  restart on @link, router.url

  router.replace(@link)
}

task keep_the_voyage {
  // A page that comes back saves at once, since the tab may have kept another voyage meanwhile.
  run while @is_up_to_date
  restart on game.current.progress()

  keep(game.current.progress())
}

// While this page was in the browser's memory, another may have played its voyage further.
task catch_up {
  loop {
    @is_up_to_date = Window.is_visible()
    await Window.wait_for(["visibilitychange", "pageshow"])
    if Window.is_visible() { game.take_up(voyage.rejoin(game.current, recall())) }
  }
}

// A visit is a run of this site's pages in a tab's history, with no other site between them.
//
// Chromium gives each visit a copy of the tab's storage. While any of that visit's pages is in its
// memory, not even a reload updates the copy. So once another visit shows the same voyage, those
// pages have to go. Back or Forward then loads one afresh, with the latest progress.
task drop_other_visits {
  restart on @link

  if not window.supports("navigation") { return }
  visit = window.navigation.entries().first()?.key else return

  // A browser that refuses storage may refuse this too, and then there's no save to be stale.
  channel = BroadcastChannel(visit) catch _ { return }

  // Chromium drops a page from its memory rather than wake it for a message.
  channel.on_message(_ => {})
  key = "visit {@link}"
  if stored(key) is some(other) and other != visit { BroadcastChannel(other).post_message(none) }
  _ = store(key, visit)
}

// Returns none if nothing was kept, or if it can't be read.
fn recall() -> Progress? {
  claim before Storage.get(area, _) { area == :tab }

  json.try_decode<Progress>(try stored(progress_key))
}

fn keep(progress: Progress) {
  claim before Storage.set(area, _, _) { area == :tab }

  // Older progress would have a reload play a reef again, or bring back a voyage that was left.
  if not store(progress_key, json.encode(progress)) { _ = store(progress_key, none) }
}

pub proof fn progress_reads_back(progress: Progress) {
  claim json.try_decode<Progress>(json.encode(progress)) == progress
}

fn stored(key: Str) -> Text? { Storage.get(:tab, key) }

// Returns false if the browser won't keep it.
fn store(key: Str, text: Str?) -> Bool { Storage.set(:tab, key, text) }
