// The lemmas that carry `steady_order`'s claims to a set of siblings, and then to the whole tree.
part of ranking

spec fn is_in_same_order(part: [Entry], whole: [Entry]) -> Bool {
  every j in 0..part.size {
    every i in 0..j { is_above(whole, part[i].id(), part[j].id()) }
  }
}

spec fn follows(entries: [Entry], families: Families) -> Bool {
  every j in 0..entries.size {
    every i in 0..j { is_in_order(families, entries[i], entries[j]) }
  }
}

// What's fair within one family is fair by the order of the whole tree.
proof fn family_trades_fairly(before: [Entry], group: [Entry], settled: [Entry]) {
  require has_no_repeats(before) and is_in_same_order(group, before)
  require is_permutation(settled, group) and trades_are_earned(group, settled)
  claim trades_are_earned(before, settled)
}

// If each family trades fairly, the tree that's arranged from them has too.
proof fn families_trade_fairly(
  before: [Entry],
  groups: Families,
  settled: Families,
  after: [Entry],
) {
  require has_no_repeats(before) and follows(after, settled)
  require every parent, siblings in settled {
    groups.get(parent) is some(group)
      and is_in_same_order(group, before)
      and is_permutation(siblings, group)
      and trades_are_earned(group, siblings)
  }

  claim trades_are_earned(before, after)

  prove every parent, siblings in settled { trades_are_earned(before, siblings) } by {
    family_trades_fairly(before, groups[parent], siblings)
  }
}

// By time, or with no sustained lead anywhere, every family is as it was, and so the tree is.
proof fn unopposed_families_stay(
  before: [Entry],
  groups: Families,
  settled: Families,
  after: [Entry],
  measure: Measure,
) {
  require has_no_repeats(before) and follows(after, settled) and is_grouped(groups, before)
  require every entry in before { has_at_any_depth(after, entry) }
  require every parent, siblings in settled {
    groups.get(parent) is some(group)
      and is_in_same_order(group, before)
      and (not (measure is :time or is_unopposed(group)) or siblings == group)
  }

  claim if measure is :time or has_no_sustained_lead(before, after) { has_no_trades(before, after) }

  if measure is :time or has_no_sustained_lead(before, after) {
    prove every parent, siblings in settled { measure is :time or is_unopposed(groups[parent]) }
    prove every _, siblings in settled { has_no_trades(before, siblings) }
  }
}

proof fn reordering_loses_none(before: [Entry], after: [Entry], order: [Size]) {
  require is_reordered(before, after, order)
  require is_permutation(order, range_list(0, running_of(before).size))
  claim is_permutation(after, before)

  running = running_of(before)
  prove is_permutation(running_of(after), running) by {
    permutation_map(order, range_list(0, running.size), place => running[place])
    prove range_list(0, running.size).map(place => running[place]) == running
  }
}

proof fn same_running_same_list(before: [Entry], after: [Entry]) {
  require after.size == before.size and running_of(after) == running_of(before)
  require every at, was in before {
    if was.is_running() { after[at].is_running() } else { after[at] == was }
  }

  claim after == before

  if before.size > 0 {
    last = before.size - 1
    same_running_same_list(before[..last], after[..last])
  }
}

proof fn running_keep_their_order(entries: [Entry]) {
  claim every j in 0..running_of(entries).size {
    every i in 0..j {
      is_above(entries, running_of(entries)[i].id(), running_of(entries)[j].id())
    }
  }
}

// Says where two running entries are once the others are left out.
proof fn rank_among_running(entries: [Entry], i: Int, j: Int) {
  require 0 <= i < j < entries.size and entries[i].is_running() and entries[j].is_running()
  claim running_of(entries[..i]).size < running_of(entries[..j]).size < running_of(entries).size
  claim running_of(entries)[running_of(entries[..i]).size] == entries[i]
  claim running_of(entries)[running_of(entries[..j]).size] == entries[j]
}

proof fn reordering_is_earned(before: [Entry], after: [Entry], order: [Size]) {
  require has_no_repeats(before) and is_reordered(before, after, order)
  require passes_are_earned(order, running_of(before).map(entry => entry.trend))
  claim trades_are_earned(before, after)

  prove every j in 0..after.size {
    every i in 0..j { is_fair(before, after[i], after[j]) }
  } by {
    pair_is_fair(before, after, order, i, j)
  }
}

proof fn pair_is_fair(before: [Entry], after: [Entry], order: [Size], i: Int, j: Int) {
  require has_no_repeats(before) and is_reordered(before, after, order)
  require passes_are_earned(order, running_of(before).map(entry => entry.trend))
  require 0 <= i < j < after.size
  claim is_fair(before, after[i], after[j])

  if after[i].is_running() and after[j].is_running() {
    rank_among_running(after, i, j)
    running_keep_their_order(before)
    upper = order[running_of(after[..i]).size]
    lower = order[running_of(after[..j]).size]
    prove after[i] == running_of(before)[upper] and after[j] == running_of(before)[lower]
  }
}

proof fn sorted_families_stay_sorted(
  before: [Entry],
  totals: Map<ProcessId, Amount>,
  groups: Families,
  sorted: Families,
  after: [Entry],
  measure: Measure,
) {
  require has_no_repeats(before) and follows(after, sorted) and is_grouped(sorted, before)
  require every entry in before {
    totals.get(entry.id()) is some(total)
      and total == branch_total(before, entry, measure, :everyone)
  }

  require every parent, siblings in sorted {
    groups.get(parent) is some(group)
      and is_in_same_order(group, before)
      and is_sorted_by(totals, group, siblings)
  }

  claim is_sorted_from(before, after, measure)

  prove every _, siblings in sorted { is_sorted_by(totals, before, siblings) }
}
