// Ranks siblings by what their branches use.
part proofs/ranking

import ./entry { Entry }
import ./order {
  Trend, has_one_more, has_stayed_ahead, is_unchallenged, passes_are_earned, steady_order,
}
import ./outline {
  Families, arrange, group_by_parent, has_at_any_depth, has_no_repeats, has_parents_first,
  has_same_shape, is_above, is_grouped, is_in_order, is_outline, reordering_keeps_groups,
}
import ./sample { ProcessId }
import ./usage { Amount, Measure }

pub fn record_trends(edit entries: List<Entry>, measure: Measure) {
  proved require has_no_repeats(entries) and has_parents_first(entries)
  claim has_same_shape(entries, old entries)
  claim every at, was in old entries { entries[at] == Entry { ..was, trend: entries[at].trend } }
  claim every at, was in old entries { has_one_more(entries[at].trend, was.trend) }
  claim every at, was in old entries {
    entries[at].trend.amounts.last() is some(amount)
      and amount == branch_total(old entries, was, measure, :running_only)
  }

  // An unreadable process doesn't count, or a spike in its last reading would look sustained.
  totals = branch_totals(entries, measure, :running_only)
  for edit entry in entries { entry.trend.record(totals[entry.id()]) }
}

pub fn forget_trends(edit entries: List<Entry>) {
  claim has_same_shape(entries, old entries)
  claim every at, was in old entries { entries[at] == Entry { ..was, trend: Trend.new() } }

  for edit entry in entries { entry.trend = Trend.new() }
}

// True if they're siblings, and `entry` was the lower one.
pub spec fn was_below(before: [Entry], entry: Entry, other: Entry) -> Bool {
  entry.parent == other.parent and is_above(before, other.id(), entry.id())
}

spec fn has_earned_a_pass(riser: Entry, passed: Entry) -> Bool {
  riser.is_running() and passed.is_running() and has_stayed_ahead(riser.trend, passed.trend)
}

// True if `upper` may be above `lower`. A departed or unreadable row is exempt against a running
// one, since it keeps its place while those trade around it.
spec fn is_fair(before: [Entry], upper: Entry, lower: Entry) -> Bool {
  not was_below(before, upper, lower)
    or has_earned_a_pass(upper, lower)
    or upper.is_running() != lower.is_running()
}

pub spec fn trades_are_earned(before: [Entry], after: [Entry]) -> Bool {
  every j in 0..after.size {
    every i in 0..j { is_fair(before, after[i], after[j]) }
  }
}

// True if no process has stayed ahead of a sibling that was above it.
pub spec fn has_no_sustained_lead(before: [Entry], after: [Entry]) -> Bool {
  every riser in after {
    every passed in after {
      not (was_below(before, riser, passed) and has_earned_a_pass(riser, passed))
    }
  }
}

pub spec fn has_no_trades(before: [Entry], after: [Entry]) -> Bool {
  every j in 0..after.size {
    every i in 0..j { not was_below(before, after[i], after[j]) }
  }
}

pub fn rerank(edit entries: List<Entry>, measure: Measure) {
  proved require has_no_repeats(entries) and has_parents_first(entries)
  claim has_no_repeats(entries) and is_outline(entries)
  claim every entry in old entries { has_at_any_depth(entries, entry) }
  claim every entry in entries { has_at_any_depth(old entries, entry) }
  claim trades_are_earned(old entries, entries)
  claim if measure is :time or has_no_sustained_lead(old entries, entries) {
    has_no_trades(old entries, entries)
  }

  var families = group_by_parent(entries)
  spec groups = families
  for _, edit siblings in families { settle(edit siblings, measure) }
  spec settled = families
  proof reordering_keeps_groups(groups, settled, entries)
  arrange(edit entries, families)
  proof families_trade_fairly(old entries, groups, settled, entries)
  proof unopposed_families_stay(old entries, groups, settled, entries, measure)
}

spec fn running_of(entries: [Entry]) -> List<Entry> { entries.filter(entry => entry.is_running()) }

// True if the running entries have been put in this order, and the others haven't moved.
spec fn is_reordered(before: [Entry], after: [Entry], order: [Size]) -> Bool {
  after.size == before.size
    and (every place in order { place < running_of(before).size })
    and running_of(after) == order.map(place => running_of(before)[place])
    and every at, was in before {
      if was.is_running() { after[at].is_running() } else { after[at] == was }
    }
}

spec fn is_unopposed(siblings: [Entry]) -> Bool {
  every j in 0..siblings.size {
    every i in 0..j { not has_earned_a_pass(siblings[j], siblings[i]) }
  }
}

// Lets running siblings trade places. The others keep theirs, and get in nobody's way.
fn settle(edit siblings: List<Entry>, measure: Measure) {
  proved require has_no_repeats(siblings)

  // They move just as `steady_order` says.
  claim is_reordered(
    old siblings,
    siblings,
    steady_order(running_of(old siblings).map(entry => entry.trend), measure),
  )
  claim is_permutation(siblings, old siblings)
  claim trades_are_earned(old siblings, siblings)
  claim if measure is :time or is_unopposed(old siblings) { siblings == old siblings }

  running = siblings.filter(entry => entry.is_running())
  new_order = steady_order(running.map(entry => entry.trend), measure)
  fill_running_places(edit siblings, running, new_order)
  proof reordering_loses_none(old siblings, siblings, new_order)
  proof reordering_is_earned(old siblings, siblings, new_order)
  prove if measure is :time or is_unopposed(old siblings) { siblings == old siblings } by {
    prove measure is :time or is_unchallenged(running.map(entry => entry.trend))
    same_running_same_list(old siblings, siblings)
  }
}

fn fill_running_places(edit siblings: List<Entry>, running: [Entry], order: [Size]) {
  proved require running == running_of(siblings) and order.size == running.size
  proved require every place in order { place < running.size }
  claim is_reordered(old siblings, siblings, order)

  spec reordered = order.map(place => running[place])
  var next = 0
  for at, edit sibling in siblings {
    invariant next == (old siblings)[..at].count(entry => entry.is_running())
    invariant siblings[..at].filter(entry => entry.is_running()) == reordered[..next]
    invariant every done in 0..at {
      if (old siblings)[done].is_running() {
        siblings[done].is_running()
      } else {
        siblings[done] == (old siblings)[done]
      }
    }

    if not sibling.is_running() { continue }
    sibling = running[order[next]]
    next += 1
  }
}

// Sorts siblings at once, with the largest branch first.
pub fn sort_branches(edit entries: List<Entry>, measure: Measure) {
  proved require has_no_repeats(entries) and has_parents_first(entries)
  claim has_no_repeats(entries) and is_outline(entries)
  claim every entry in old entries { has_at_any_depth(entries, entry) }
  claim every entry in entries { has_at_any_depth(old entries, entry) }
  claim is_sorted_from(old entries, entries, measure)

  totals = branch_totals(entries, measure, :everyone)
  var families = group_by_parent(entries)
  spec groups = families
  for _, edit siblings in families { sort_family(edit siblings, totals) }
  proof reordering_keeps_groups(groups, families, entries)
  spec sorted = families
  arrange(edit entries, families)
  proof sorted_families_stay_sorted(old entries, totals, groups, sorted, entries, measure)
}

fn sort_family(edit siblings: List<Entry>, totals: Map<ProcessId, Amount>) {
  proved require every entry in siblings { totals.has(entry.id()) }
  claim is_permutation(siblings, old siblings)
  claim is_sorted_by(totals, old siblings, siblings)

  siblings.sort_by(entry => -totals[entry.id()])
}

spec fn is_sorted_by(totals: Map<ProcessId, Amount>, before: [Entry], after: [Entry]) -> Bool {
  every j in 0..after.size {
    every i in 0..j {
      lead = (totals.get(after[i].id()) else 0) - (totals.get(after[j].id()) else 0)
      lead > 0 or (lead == 0 and is_above(before, after[i].id(), after[j].id()))
    }
  }
}

// True if each entry's branch uses no less than those of the siblings below it, and ties are in the
// order that they were.
pub spec fn is_sorted_from(before: [Entry], after: [Entry], measure: Measure) -> Bool {
  every j in 0..after.size {
    every i in 0..j {
      after[i].parent != after[j].parent or ranks_above(before, after[i], after[j], measure)
    }
  }
}

spec fn ranks_above(before: [Entry], upper: Entry, lower: Entry, measure: Measure) -> Bool {
  lead = branch_total(before, upper, measure, :everyone)
    - branch_total(before, lower, measure, :everyone)
  lead > 0 or (lead == 0 and is_above(before, upper.id(), lower.id()))
}

// Whose usage counts in a total. An exited process has only its time.
type Counted = running_only | everyone

fn own_amount(entry: Entry, measure: Measure, counted: Counted) -> Amount {
  if entry.is_running() or counted is :everyone { entry.amount(measure) } else { 0 }
}

// What one entry adds to a total. This is the claims' own version of `own_amount`.
spec fn share_of(entry: Entry, measure: Measure, counted: Counted) -> Int {
  if counted is :running_only and entry.status is not :running { return 0 }
  match measure {
    :cpu => entry.usage.cpu
    :memory => entry.usage.memory
    :time => entry.time.total
  }
}

// What the children of `id` use, and theirs, of the entries at `from` and after.
spec fn used_below(
  entries: [Entry],
  from: Int,
  id: ProcessId,
  measure: Measure,
  counted: Counted,
) -> Int {
  decreases entries.size - from

  entry = entries.get(from) else return 0
  rest = used_below(entries, from + 1, id, measure, counted)
  if entry.parent != id { return rest }
  rest
    + share_of(entry, measure, counted)
    + used_below(entries, from + 1, entry.id(), measure, counted)
}

spec fn branch_total(entries: [Entry], head: Entry, measure: Measure, counted: Counted) -> Int {
  share_of(head, measure, counted) + used_below(entries, 0, head.id(), measure, counted)
}

fn branch_totals(entries: [Entry], measure: Measure, counted: Counted) -> Map<ProcessId, Amount> {
  proved require has_no_repeats(entries) and has_parents_first(entries)
  claim every entry in entries {
    result.get(entry.id()) is some(total)
      and total == branch_total(entries, entry, measure, counted)
  }

  var totals = Map<ProcessId, Amount>()
  for at, entry in reverse entries {
    invariant every done in at..entries.size {
      totals.get(entries[done].id()) is some(total)
        and total
          == share_of(entries[done], measure, counted)
            + used_below(entries, at, entries[done].id(), measure, counted)
    }

    invariant every left in 0..at {
      (totals.get(entries[left].id()) else 0)
        == used_below(entries, at, entries[left].id(), measure, counted)
    }

    total = totals.get_or_insert(entry.id(), 0) + own_amount(entry, measure, counted)
    totals[entry.id()] = total
    if entry.parent is some(parent) { totals.get_or_insert(parent, 0) += total }
  }

  totals
}
