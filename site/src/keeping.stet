// The voyage's progress, in storage that's this tab's alone.
import json
import ./voyage { Progress }

const key = "voyage"

// Returns none if nothing was kept, or if it can't be read.
pub fn recall() -> Progress? {
  claim before Storage.get(area, _) { area == :tab }

  json.try_decode<Progress>(try Storage.get(:tab, key))
}

pub fn keep(progress: Progress) {
  claim before Storage.set(area, _, _) { area == :tab }

  // Older progress would have a reload play a reef again, or bring back a voyage that was left.
  if not Storage.set(:tab, key, json.encode(progress)) { _ = Storage.set(:tab, key, none) }
}

pub proof fn progress_reads_back(progress: Progress) {
  claim json.try_decode<Progress>(json.encode(progress)) == progress
}
