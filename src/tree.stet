// The watched processes, and how each sample changes them.
import ./order { Trend, steady_order }
import ./outline {
  arrange, group_by_parent, has_id, has_at_any_depth, is_above, has_no_repeats, has_parents_first,
  is_grouped, is_outline, has_same_shape, reordering_keeps_groups,
}
import ./reaping { Ledger, Times, time_in }
import ./sample { Pid, ProcessId, Reading, Sample }
import ./usage { Measure, Tenths, Usage, cpu_share, in_mebibytes }

const linger_time = 5s

pub type Status =
  | running
  // Something has its number, but couldn't be read.
  | unreadable
  // It has the time of the first sample that the process was missing from.
  | exited(Duration)

pub data Entry {
  status: Status = :running,
  // These three are from the last sample in which the process was running.
  reading: Reading,
  read_at: Duration,
  usage: Usage,
  // Its command line, which tells processes of one name apart.
  command: Text = "",
  // The nearest ancestor that's in the tree. Linux gives an orphan a new parent, but it's still
  // part of the cost of whatever started it, so it stays in that branch.
  parent: ProcessId?,
  depth: Size = 0,
  is_folded: Bool = false,
  // Of its whole branch, in the measure that the tree is sorted by.
  trend: Trend = Trend.new(),
}

pub fn Entry.id(self) -> ProcessId { @reading.id }

pub fn Entry.is_running(self) -> Bool { @status is :running }

pub type Tree {
  // From the top of the screen down. An entry's descendants are the deeper ones that follow it.
  pub readonly entries: List<Entry> = [],
  pub readonly sorted_by: Measure = :cpu,
  sampled_at: Duration,
  ledger: Ledger,
}
  // No process is shown twice.
  claim has_no_repeats(@entries)

  // The order and the depths, which folded totals go by, match the parents.
  claim is_outline(@entries)

// True if each running child of an entry is an entry too, and so each descendant is.
spec fn has_every_child(entries: [Entry], latest: Sample) -> Bool {
  every id: ProcessId {
    if latest.parent_by_id(id) is some(parent) and has_id(entries, parent) { has_id(entries, id) }
  }
}

spec fn is_under_real_parent(entry: Entry, latest: Sample) -> Bool {
  entry.parent is not none and entry.parent == latest.parent_by_id(entry.id())
}

// True if the process was first found missing at least five seconds before this sample.
spec fn is_due_to_go(entry: Entry, latest: Sample) -> Bool {
  latest.find(entry.id()) is none
    and entry.status is :exited(noticed)
    and latest.time - noticed >= 5s
}

// True if `now` is what a sample should make of `was`, apart from its place and its new figures.
spec fn is_refreshed(now: Entry, was: Entry, latest: Sample) -> Bool {
  now.is_folded == was.is_folded
    and if latest.find(was.id()) is some(reading) {
      now.status is :running and now.reading == reading
    } else {
      now.usage == was.usage
        and now.reading == was.reading
        and now.status
          == if was.status is :exited(_) {
            was.status
          } else if latest.unreadable.has(was.id().pid) {
            Status.unreadable
          } else {
            Status.exited(latest.time)
          }
    }
}

spec fn keeps_parent(now: Entry, was: Entry, entries: [Entry]) -> Bool {
  now.parent == was.parent or (was.parent is some(parent) and not has_id(entries, parent))
}

// True if `entry` has nothing but what this sample says of it.
spec fn is_fresh(entry: Entry, latest: Sample) -> Bool {
  entry.status is :running
    and entry.reading == latest.find(entry.id())
    and not entry.is_folded
    and entry.command == ""
}

pub type ChoiceError = not_running(Pid) | unreadable(Pid)

pub fn Tree.new(chosen: [Pid], first: Sample) -> Tree {
  // It starts if each chosen process is running and can be read.
  claim succeeds == every pid in chosen { first.running.has(pid) and not first.unreadable.has(pid) }

  // It has each of them and each of their descendants, and no others.
  claim if succeeds {
    every pid in chosen { has_id(result.entries, first.running[pid].id) }
  }

  claim if succeeds { has_every_child(result.entries, first) }
  claim if succeeds {
    every entry in result.entries {
      (chosen.has(entry.id().pid) and first.find(entry.id()) is not none)
        or is_under_real_parent(entry, first)
    }
  }

  var roots = Set<ProcessId>()
  for pid in chosen {
    if first.unreadable.has(pid) { fail ChoiceError.unreadable(pid) }
    reading = first.running.get(pid) else fail ChoiceError.not_running(pid)
    roots.add(reading.id)
  }

  // One that's below another chosen one has to wait for its parent.
  everyone = Set.of(roots.keys() + first.descendants(roots.keys()))
  tops = roots.keys().filter(id => {
    not (first.parent_of(first.running[id.pid]) is some(parent) and everyone.has(parent))
  })

  var entries = List<Entry>()
  admit(edit entries, tops, first, first.time, Times())

  // This finds nobody new, unless reused numbers made a chosen process look like its own ancestor.
  admit(edit entries, roots.keys(), first, first.time, Times())
  arrange(edit entries, group_by_parent(entries))
  Tree { entries, sampled_at: first.time, ledger: Ledger(first) }
}

pub fn Tree.update(edit self, latest: Sample) {
  // A process stays until it has lingered for five seconds, and then goes.
  claim every was in old @entries { has_id(@entries, was.id()) == not is_due_to_go(was, latest) }

  // Meanwhile it keeps its fold, its last readings if it has departed, and its parent if that
  // stays.
  claim every was in old @entries {
    every now in @entries {
      if now.id() == was.id() {
        is_refreshed(now, was, latest) and keeps_parent(now, was, @entries)
      }
    }
  }

  // Each new descendant is added, and no other process is.
  claim has_every_child(@entries, latest)
  claim every now in @entries {
    has_id(old @entries, now.id()) or (is_under_real_parent(now, latest) and is_fresh(now, latest))
  }

  missed = @ledger.update(latest)
  refresh_all(edit @entries, latest, missed)
  remove_lingered(edit @entries, latest.time)
  admit(edit @entries, [], latest, @sampled_at, missed)
  @sampled_at = latest.time
  record_trends(edit @entries, @sorted_by)
  rerank(edit @entries, @sorted_by)
}

fn refresh_all(edit entries: List<Entry>, latest: Sample, missed: Times) {
  claim has_same_shape(entries, old entries)
  claim every at, was in old entries {
    is_refreshed(entries[at], was, latest) and entries[at].trend == was.trend
  }

  for edit entry in entries { entry.refresh(latest, time_in(missed, entry.id())) }
}

fn record_trends(edit entries: List<Entry>, measure: Measure) {
  claim has_same_shape(entries, old entries)
  claim every at, was in old entries { entries[at] == Entry { ..was, trend: entries[at].trend } }

  // Old readings don't count, or a spike just before an exit would look sustained as it lingered.
  totals = branch_totals(entries, entry => if entry.is_running() {
    entry.usage.amount(measure)
  } else {
    0
  })

  for edit entry in entries { entry.trend.record(totals[entry.id()]) }
}

fn rerank(edit entries: List<Entry>, measure: Measure) {
  proved require has_no_repeats(entries) and has_parents_first(entries)
  claim has_no_repeats(entries) and is_outline(entries)
  claim every entry in old entries { has_at_any_depth(entries, entry) }
  claim every entry in entries { has_at_any_depth(old entries, entry) }

  var families = group_by_parent(entries)
  spec before = families
  for _, edit siblings in families { settle(edit siblings, measure) }
  proof reordering_keeps_groups(before, families, entries)
  arrange(edit entries, families)
}

// Lets running siblings trade places. The others keep theirs, and get in nobody's way.
fn settle(edit siblings: List<Entry>, measure: Measure) {
  claim is_permutation(siblings, old siblings)

  running = siblings.filter(entry => entry.is_running())
  new_order = steady_order(running.map(entry => entry.trend), measure)
  spec reordered = new_order.map(place => running[place])
  prove is_permutation(reordered, running) by {
    permutation_map(new_order, range_list(0, running.size), place => running[place])
    prove range_list(0, running.size).map(place => running[place]) == running
  }

  var next = 0
  for at, edit sibling in siblings {
    invariant next == (old siblings)[..at].count(entry => entry.is_running())
    invariant siblings[..at].filter(entry => entry.is_running()) == reordered[..next]
    invariant every done in 0..at {
      if (old siblings)[done].is_running() {
        siblings[done].is_running()
      } else {
        siblings[done] == (old siblings)[done]
      }
    }

    invariant siblings[..at].filter(entry => not entry.is_running())
      == (old siblings)[..at].filter(entry => not entry.is_running())

    if not sibling.is_running() { continue }
    sibling = running[new_order[next]]
    next += 1
  }

  proof permutation_partition(
    siblings,
    entry => entry.is_running(),
    entry => not entry.is_running(),
  )
  proof permutation_partition(
    old siblings,
    entry => entry.is_running(),
    entry => not entry.is_running(),
  )
}

// Sorts siblings at once, with the largest first. Each counts as its whole branch, so that folding
// never changes the order.
pub fn Tree.sort(edit self, measure: Measure) {
  @sorted_by = measure

  // Only what happens from now on can undo this order.
  for edit entry in @entries { entry.trend = Trend.new() }
  totals = branch_totals(@entries, entry => entry.usage.amount(measure))
  var families = group_by_parent(@entries)
  spec before = families
  for _, edit siblings in families { siblings.sort_by(entry => -totals[entry.id()]) }
  proof reordering_keeps_groups(before, families, @entries)
  arrange(edit @entries, families)
}

// Each parent has to come before its children.
fn branch_totals(entries: [Entry], amount: fn(Entry) -> Tenths) -> Map<ProcessId, Tenths> {
  var totals = Map<ProcessId, Tenths>()
  for entry in reverse entries {
    total = totals.get_or_insert(entry.id(), 0) + amount(entry)
    totals[entry.id()] = total
    if entry.parent is some(parent) { totals.get_or_insert(parent, 0) += total }
  }

  totals
}

// A process keeps its last command line if `read_command` has none for it.
pub fn Tree.update_commands(edit self, read_command: fn(ProcessId) -> Text?) {
  for edit entry in @entries {
    if entry.is_running() and read_command(entry.id()) is some(command) { entry.command = command }
  }
}

pub fn Tree.has_children(self, at: Size) -> Bool {
  @entries.get(at + 1) is some(next) and next.depth > @entries[at].depth
}

// A branch stays folded while it's empty, as a build's is between two jobs.
pub fn Tree.set_folded(edit self, at: Size, is_folded: Bool) {
  @entries[at].is_folded = is_folded and @has_children(at)
}

// Unfolds the branches that hide this entry, and no others.
pub fn Tree.unfold_above(edit self, at: Size) {
  var ancestor = @entries[at].parent
  for above in reverse 0..at {
    edit entry = @entries[above]
    if entry.id() != ancestor { continue }
    entry.is_folded = false
    ancestor = entry.parent
  }
}

// `missed` is the time that its children used without a sample seeing it, which counts as its own.
fn Entry.refresh(edit self, latest: Sample, missed: Duration) {
  // An entry is about one process for good, whoever else gets its number.
  claim @id() == (old self).id()

  // A process that isn't in the sample keeps its last readings.
  claim if latest.find(@id()) is none { @usage == old @usage and @status is not :running }

  reading = latest.find(@id()) else {
    if @status is :exited(_) { return }
    @status = if latest.unreadable.has(@id().pid) { :unreadable } else { :exited(latest.time) }
    return
  }

  @status = :running
  @usage = usage_of(reading, reading.cpu_time - @reading.cpu_time + missed, latest.time - @read_at)
  @reading = reading
  @read_at = latest.time
}

fn Entry.has_lingered(self, now: Duration) -> Bool {
  @status is :exited(noticed) and now - noticed >= linger_time
}

fn usage_of(reading: Reading, used: Duration, elapsed: Duration) -> Usage {
  Usage { cpu: cpu_share(used, elapsed), memory: in_mebibytes(reading.resident_bytes) }
}

// The children of an entry that's removed take its place.
fn remove_lingered(edit entries: List<Entry>, now: Duration) {
  proved require has_no_repeats(entries) and has_parents_first(entries)
  claim has_no_repeats(entries) and has_parents_first(entries)
  claim every was in old entries { has_id(entries, was.id()) == not was.has_lingered(now) }
  claim every kept in entries {
    any was in old entries {
      kept == Entry { ..was, parent: kept.parent } and keeps_parent(kept, was, entries)
    }
  }

  var parents_of_gone = Map<ProcessId, ProcessId?>()
  for at, listed in replace(edit entries, []) {
    invariant has_no_repeats(entries) and has_parents_first(entries)
    invariant every kept in entries {
      any done in 0..at { (old entries)[done].id() == kept.id() }
    }

    invariant every done in 0..at {
      parents_of_gone.has((old entries)[done].id()) or has_id(entries, (old entries)[done].id())
    }

    invariant every id: ProcessId {
      parents_of_gone.has(id) == any done in 0..at {
        (old entries)[done].id() == id and (old entries)[done].has_lingered(now)
      }
    }

    invariant every kept in entries {
      not kept.has_lingered(now) and any done in 0..at {
        kept == Entry { ..(old entries)[done], parent: kept.parent }
          and (kept.parent == (old entries)[done].parent
            or ((old entries)[done].parent is some(parent) and parents_of_gone.has(parent)))
      }
    }

    invariant every _, heir in parents_of_gone {
      if heir is some(id) { has_id(entries, id) }
    }

    var entry = listed
    if entry.parent is some(parent) and parents_of_gone.has(parent) {
      entry.parent = parents_of_gone[parent]
    }

    if entry.has_lingered(now) {
      parents_of_gone[entry.id()] = entry.parent
    } else {
      entries.push(entry)
    }
  }
}

// Adds `chosen`, and then every descendant of the entries that isn't among them yet. Each goes
// below its siblings, where it pushes none of them down.
fn admit(
  edit entries: List<Entry>,
  chosen: [ProcessId],
  latest: Sample,
  last_sampled: Duration,
  missed: Times,
) {
  proved require has_no_repeats(entries) and has_parents_first(entries)
  claim has_no_repeats(entries) and has_parents_first(entries)
  claim (old entries).is_prefix_of(entries)
  claim every id in chosen { has_id(entries, id) }
  claim has_every_child(entries, latest)
  claim every at in old entries.size..entries.size {
    is_fresh(entries[at], latest)
      and entries[at].trend.amounts.is_empty()
      and (chosen.has(entries[at].id()) or is_under_real_parent(entries[at], latest))
  }

  ids = entries.map(entry => entry.id())
  var watched = Set.of(ids)
  newcomers = chosen + latest.descendants(ids + chosen)
  for done, id in newcomers {
    invariant (old entries).is_prefix_of(entries)
    invariant every other: ProcessId {
      watched.has(other) == (has_id(old entries, other) or newcomers[..done].has(other))
    }

    invariant every at in old entries.size..entries.size {
      is_fresh(entries[at], latest)
        and entries[at].trend.amounts.is_empty()
        and (chosen.has(entries[at].id()) or is_under_real_parent(entries[at], latest))
    }

    invariant has_no_repeats(entries) and has_parents_first(entries)
    invariant every other: ProcessId { watched.has(other) == has_id(entries, other) }

    if watched.has(id) { continue }
    reading = latest.find(id) else panic("a newcomer comes from this sample")
    parent = latest.parent_of(reading)

    // One that started since the last sample has used all of its time since then. For an older
    // one, the average over its life is all that's known.
    elapsed = latest.time - min(last_sampled, id.started)
    entries.push(Entry {
      reading,
      read_at: latest.time,
      usage: usage_of(reading, reading.cpu_time + time_in(missed, id), elapsed),
      parent: if parent is some(known) and watched.has(known) { known } else { none },
    })

    watched.add(id)
  }
}
