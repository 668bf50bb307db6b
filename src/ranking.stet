// Ranks siblings by what their branches use.
import ./entry { Entry }
import ./order { steady_order }
import ./outline {
  arrange, group_by_parent, has_at_any_depth, has_no_repeats, has_parents_first, has_same_shape,
  is_outline, reordering_keeps_groups,
}
import ./sample { ProcessId }
import ./usage { Measure, Tenths }

pub fn record_trends(edit entries: List<Entry>, measure: Measure) {
  claim has_same_shape(entries, old entries)
  claim every at, was in old entries { entries[at] == Entry { ..was, trend: entries[at].trend } }

  // Old readings don't count, or a spike just before an exit would look sustained as it lingered.
  totals = branch_totals(entries, entry => if entry.is_running() {
    entry.usage.amount(measure)
  } else {
    0
  })

  for edit entry in entries { entry.trend.record(totals[entry.id()]) }
}

pub fn rerank(edit entries: List<Entry>, measure: Measure) {
  proved require has_no_repeats(entries) and has_parents_first(entries)
  claim has_no_repeats(entries) and is_outline(entries)
  claim every entry in old entries { has_at_any_depth(entries, entry) }
  claim every entry in entries { has_at_any_depth(old entries, entry) }

  var families = group_by_parent(entries)
  spec before = families
  for _, edit siblings in families { settle(edit siblings, measure) }
  proof reordering_keeps_groups(before, families, entries)
  arrange(edit entries, families)
}

// Lets running siblings trade places. The others keep theirs, and get in nobody's way.
fn settle(edit siblings: List<Entry>, measure: Measure) {
  claim is_permutation(siblings, old siblings)

  running = siblings.filter(entry => entry.is_running())
  new_order = steady_order(running.map(entry => entry.trend), measure)
  spec reordered = new_order.map(place => running[place])
  prove is_permutation(reordered, running) by {
    permutation_map(new_order, range_list(0, running.size), place => running[place])
    prove range_list(0, running.size).map(place => running[place]) == running
  }

  var next = 0
  for at, edit sibling in siblings {
    invariant next == (old siblings)[..at].count(entry => entry.is_running())
    invariant siblings[..at].filter(entry => entry.is_running()) == reordered[..next]
    invariant every done in 0..at {
      if (old siblings)[done].is_running() {
        siblings[done].is_running()
      } else {
        siblings[done] == (old siblings)[done]
      }
    }

    invariant siblings[..at].filter(entry => not entry.is_running())
      == (old siblings)[..at].filter(entry => not entry.is_running())

    if not sibling.is_running() { continue }
    sibling = running[new_order[next]]
    next += 1
  }

  proof permutation_partition(
    siblings,
    entry => entry.is_running(),
    entry => not entry.is_running(),
  )
  proof permutation_partition(
    old siblings,
    entry => entry.is_running(),
    entry => not entry.is_running(),
  )
}

// Each parent has to come before its children.
pub fn branch_totals(entries: [Entry], amount: fn(Entry) -> Tenths) -> Map<ProcessId, Tenths> {
  var totals = Map<ProcessId, Tenths>()
  for entry in reverse entries {
    total = totals.get_or_insert(entry.id(), 0) + amount(entry)
    totals[entry.id()] = total
    if entry.parent is some(parent) { totals.get_or_insert(parent, 0) += total }
  }

  totals
}
