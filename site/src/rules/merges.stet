// What merging may do to the sky. Nothing here runs: the claims on the weather are stated with it.
import ./cloud { Cloud }

// Two clouds that touched have become one where they balance, which takes the later one's turn in
// the list. The rest are as they were.
pub spec fn is_one_merge(before: [Cloud], after: [Cloud], first: Int, second: Int) -> Bool {
  0 <= first < second < before.size
    and after.size == before.size - 1
    and before[first].touches(before[second])
    and after[second - 1].balances(before[first], before[second])
    and every at, each in after {
      at == second - 1 or each == before[if at < first { at } else { at + 1 }]
    }
}

// Nothing has happened but such merges, one after another.
pub spec fn has_only_merged(before: [Cloud], after: [Cloud]) -> Bool {
  decreases before.size - after.size

  if after.size >= before.size { return after == before }
  any earlier: List<Cloud> {
    any second in 0..earlier.size {
      any first in 0..second {
        is_one_merge(earlier, after, first, second) and has_only_merged(before, earlier)
      }
    }
  }
}

// The weather gathers its clouds one at a time, and this carries what's known over to the next.
pub proof fn leave_a_later_cloud(before: [Cloud], after: [Cloud], later: Cloud) {
  require has_only_merged(before, after) and before.size < Size.max_items()
  claim has_only_merged(before + [later], after + [later])
  decreases before.size - after.size

  if after.size >= before.size { return }
  prove every earlier: List<Cloud> {
    every second in 0..earlier.size {
      every first in 0..second {
        if is_one_merge(earlier, after, first, second) and has_only_merged(before, earlier) {
          has_only_merged(before + [later], after + [later])
        }
      }
    }
  } by {
    leave_a_later_cloud(before, earlier, later)
  }
}
