// The watched processes, and how each sample changes them.
import ./costs { Costs }
import ./entry { Entry }
import ./membership {
  admit, differ_only_in_totals, earlier_time, has_every_child, is_due_to_go, is_fresh, is_refreshed,
  is_under_real_parent, keeps_parent, leavers_take_their_totals, pass_time_up, refresh_all,
  remove_lingered, reordering_keeps_time, total_time,
}
import ./order { Trend, has_one_more }
import ./outline {
  arrange, group_by_parent, has_at_any_depth, has_id, has_no_repeats, is_above, is_outline,
}
import ./ranking {
  forget_trends, has_no_sustained_lead, has_no_trades, is_sorted_from, record_trends, rerank,
  sort_branches, trades_are_earned,
}
import ./reaping { Ledger, Times }
import ./sample { Pid, ProcessId, Sample }
import ./usage { Measure }

pub type Tree {
  // From the top of the screen down. An entry's descendants are the deeper ones that follow it.
  pub readonly entries: List<Entry> = [],
  pub readonly sorted_by: Measure = :cpu,
  pub readonly costs: Costs,
  // Time counts from this sample, even for a process that joins the tree later.
  first: Sample,
  sampled_at: Duration,
  ledger: Ledger,
}
  // No process is shown twice.
  claim has_no_repeats(@entries)

  // The order and the depths, which folded totals go by, match the parents.
  claim is_outline(@entries)

  claim every entry in @entries { @costs.has(entry.id()) }

  // A process that has exited uses nothing, so it adds only its time to a total or a sort.
  claim every entry in @entries {
    if entry.status is :exited(_) { entry.usage.cpu == 0 and entry.usage.memory == 0 }
  }

pub type ChoiceError = not_running(Pid) | unreadable(Pid)

pub fn Tree.new(chosen: [Pid], first: Sample) -> Tree {
  // It starts if each chosen process is running and can be read.
  claim succeeds == every pid in chosen { first.running.has(pid) and not first.unreadable.has(pid) }

  // It has each of them and each of their descendants, and no others.
  claim if succeeds {
    every pid in chosen { has_id(result.entries, first.running[pid].id) }
  }

  claim if succeeds { has_every_child(result.entries, first) }
  claim if succeeds {
    every entry in result.entries {
      (chosen.has(entry.id().pid) and first.find(entry.id()) is not none)
        or is_under_real_parent(entry, first)
    }
  }

  var roots = Set<ProcessId>()
  for pid in chosen {
    if first.unreadable.has(pid) { fail ChoiceError.unreadable(pid) }
    reading = first.running.get(pid) else fail ChoiceError.not_running(pid)
    roots.add(reading.id)
  }

  // One that's below another chosen one has to wait for its parent.
  everyone = Set.of(roots.keys() + first.descendants(roots.keys()))
  tops = roots.keys().filter(id => {
    not (first.parent_of(first.running[id.pid]) is some(parent) and everyone.has(parent))
  })

  // The search for the claims below is much shorter with these steps.
  prove every id in roots.keys() { first.find(id) is not none and chosen.has(id.pid) }
  prove every pid in chosen { roots.keys().has(first.running[pid].id) }
  var entries = List<Entry>()
  admit(edit entries, tops, first, first, first.time, Times())

  // This finds nobody new, unless reused numbers made a chosen process look like its own ancestor.
  admit(edit entries, roots.keys(), first, first, first.time, Times())
  prove every pid in chosen { has_id(entries, first.running[pid].id) }
  arrange(edit entries, group_by_parent(entries))
  Tree {
    costs: Costs(roots.keys(), entries),
    entries,
    first,
    sampled_at: first.time,
    ledger: Ledger(first),
  }
}

pub fn Tree.update(edit self, latest: Sample) {
  // A process stays until it has lingered for five seconds, and then goes.
  claim every was in old @entries { has_id(@entries, was.id()) == not is_due_to_go(was, latest) }

  // Meanwhile it keeps its fold, its last readings if it has departed, and its parent if that
  // stays.
  claim every was in old @entries {
    every now in @entries {
      if now.id() == was.id() {
        is_refreshed(now, was, latest) and keeps_parent(now, was, @entries)
      }
    }
  }

  // Each new descendant is added, and no other process is.
  claim has_every_child(@entries, latest)
  claim every now in @entries {
    has_id(old @entries, now.id()) or (is_under_real_parent(now, latest) and is_fresh(now, latest))
  }

  // The rows' times grow by just what this sample found. Only a top row can take any away with it.
  claim earlier_time(@entries) <= total_time(old @entries)
  claim earlier_time(@entries) == total_time(old @entries)
    or any was in old @entries { was.parent is none and is_due_to_go(was, latest) }

  claim every was in old @entries {
    every now in @entries {
      if now.id() == was.id() { now.time.total >= was.time.total + now.time.latest }
    }
  }

  // Only `start_again` lowers a cost.
  claim @costs.has_not_fallen(old @costs)

  // Each sample adds one amount to a trend, so four amounts take four samples.
  claim every now in @entries {
    every was in old @entries {
      if now.id() == was.id() { has_one_more(now.trend, was.trend) }
    }
  }

  claim every now in @entries {
    has_id(old @entries, now.id()) or now.trend.amounts.size == 1
  }

  // Siblings trade places only after a sustained difference, and without one, none moves at all.
  claim trades_are_earned(old @entries, @entries)
  claim if has_no_sustained_lead(old @entries, @entries) { has_no_trades(old @entries, @entries) }
  claim if @sorted_by is :time { has_no_trades(old @entries, @entries) }

  missed = @ledger.update(latest)
  refresh_all(edit @entries, latest, missed)
  pass_time_up(edit @entries, latest.time)
  spec passed = @entries
  prove every entry in passed {
    not entry.has_lingered(latest.time) or entry.time.latest == 0
  }

  proof leavers_take_their_totals(passed, latest.time)
  remove_lingered(edit @entries, latest.time)
  admit(edit @entries, [], @first, latest, @sampled_at, missed)
  @sampled_at = latest.time
  spec admitted = @entries
  record_trends(edit @entries, @sorted_by)
  spec listed = @entries
  prove earlier_time(listed) == earlier_time(admitted)

  // Until now, no row has changed its order.
  prove every j in 0..listed.size {
    every i in 0..j { not is_above(old @entries, listed[j].id(), listed[i].id()) }
  }

  prove every upper in listed {
    every lower in listed {
      if is_above(old @entries, upper.id(), lower.id()) { is_above(listed, upper.id(), lower.id()) }
    }
  }

  rerank(edit @entries, @sorted_by)
  proof reordering_keeps_time(listed, @entries)
  @costs.record(@entries)
}

// Sorts siblings at once, with the largest first. Each counts as its whole branch, so that folding
// never changes the order.
pub fn Tree.sort(edit self, measure: Measure) {
  // No process is lost or added, and none changes but for its place and its trend.
  claim every was in old @entries {
    has_at_any_depth(@entries, Entry { ..was, trend: Trend.new() })
  }

  claim every now in @entries { has_id(old @entries, now.id()) }
  claim @sorted_by == measure and is_sorted_from(old @entries, @entries, measure)

  @sorted_by = measure
  sort_branches(edit @entries, measure)

  // Only what happens from now on can undo this order.
  forget_trends(edit @entries)
}

// Counts times and peaks from the latest sample.
pub fn Tree.start_again(edit self) {
  claim every entry in @entries { entry.time.total == 0 }
  claim differ_only_in_totals(@entries, old @entries) and @sorted_by == old @sorted_by

  for edit entry in @entries { entry.time.total = 0 }
  @costs.start_again(@entries)
}

pub fn Tree.report(self) -> List<Text> { @costs.report(@entries) }

// A process keeps its last command line if `read_command` has none for it.
pub fn Tree.update_commands(edit self, read_command: fn(ProcessId) -> Text?) {
  claim @entries.size == old @entries.size
  claim every at, was in old @entries {
    @entries[at] == Entry { ..was, command: @entries[at].command }
  }

  for edit entry in @entries {
    if entry.is_running() and read_command(entry.id()) is some(command) { entry.command = command }
  }
}

pub fn Tree.has_children(self, at: Size) -> Bool {
  @entries.get(at + 1) is some(next) and next.depth > @entries[at].depth
}

pub spec fn differ_only_in_folds(entries: [Entry], before: [Entry]) -> Bool {
  entries.size == before.size and every at, was in before {
    entries[at] == Entry { ..was, is_folded: entries[at].is_folded }
  }
}

// A branch stays folded while it's empty, as a build's is between two jobs.
pub fn Tree.set_folded(edit self, at: Size, is_folded: Bool) {
  claim differ_only_in_folds(@entries, old @entries)

  @entries[at].is_folded = is_folded and @has_children(at)
}

// Unfolds the branches that this entry is in, and no others.
pub fn Tree.unfold_above(edit self, at: Size) {
  claim differ_only_in_folds(@entries, old @entries)

  var ancestor = @entries[at].parent
  for above in reverse 0..at {
    edit entry = @entries[above]
    if entry.id() != ancestor { continue }
    entry.is_folded = false
    ancestor = entry.parent
  }
}
