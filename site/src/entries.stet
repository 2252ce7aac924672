// Questions that the screens ask of a list of arrangements.
import ../../src/plans { Entry }

pub fn is_open(entry: Entry) -> Bool { entry.terms.status is :asked | :accepted }

pub fn is_safe(entry: Entry) -> Bool {
  entry.terms.status is :accepted and not entry.concerns.has(:same_cluster)
}

pub fn count_waiting(entries: [Entry]) -> Int { entries.count(it => it.terms.status is :asked) }

// Adds up the safe beds in each host's block.
pub fn safe_beds_by_block(entries: [Entry]) -> Map<Int, Int> {
  var beds = Map<Int, Int>()
  for entry in entries {
    if is_safe(entry) and entry.terms.host is some(host) {
      beds.get_or_insert(host.block, 0) += entry.terms.beds
    }
  }

  beds
}
