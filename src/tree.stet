// The watched processes, and how each sample changes them.
import ./order { Trend, steady_order }
import ./outline {
  arrange, group_by_parent, has_id, has_no_repeats, has_parents_first, is_grouped, is_outline,
  has_same_shape, reordering_keeps_groups,
}
import ./reaping { Ledger, Times, time_in }
import ./sample { Pid, ProcessId, Reading, Sample }
import ./usage { Measure, Tenths, Usage, cpu_share, in_mebibytes }

const linger_time = 5s

pub type Status =
  | running
  // Something has its number, but couldn't be read.
  | unreadable
  // It has the time of the first sample that the process was missing from.
  | exited(Duration)

pub data Entry {
  status: Status = :running,
  // These three are from the last sample in which the process was running.
  reading: Reading,
  read_at: Duration,
  usage: Usage,
  // Its command line, which tells processes of one name apart.
  command: Text = "",
  // The nearest ancestor that's in the tree. Linux gives an orphan a new parent, but it's still
  // part of the cost of whatever started it, so it stays in that branch.
  parent: ProcessId?,
  depth: Size = 0,
  is_folded: Bool = false,
  // Of its whole branch, in the measure that the tree is sorted by.
  trend: Trend = Trend.new(),
}

pub fn Entry.id(self) -> ProcessId { @reading.id }

pub fn Entry.is_running(self) -> Bool { @status is :running }

pub type Tree {
  // From the top of the screen down. An entry's descendants are the deeper ones that follow it.
  pub readonly entries: List<Entry> = [],
  pub readonly sorted_by: Measure = :cpu,
  sampled_at: Duration,
  ledger: Ledger,
}
  // No process is shown twice.
  claim has_no_repeats(@entries)

  // The order and the depths, which folded totals go by, match the parents.
  claim is_outline(@entries)

pub type ChoiceError = not_running(Pid) | unreadable(Pid)

pub fn Tree.new(chosen: [Pid], first: Sample) -> Tree {
  var roots = Set<ProcessId>()
  for pid in chosen {
    if first.unreadable.has(pid) { fail ChoiceError.unreadable(pid) }
    reading = first.running.get(pid) else fail ChoiceError.not_running(pid)
    roots.add(reading.id)
  }

  // One that's below another chosen one has to wait for its parent.
  everyone = Set.of(roots.keys() + first.descendants(roots.keys()))
  tops = roots.keys().filter(id => {
    not (first.parent_of(first.running[id.pid]) is some(parent) and everyone.has(parent))
  })

  var entries = List<Entry>()
  admit(edit entries, tops, first, first.time, Times())

  // This finds nobody new, unless reused numbers made a chosen process look like its own ancestor.
  admit(edit entries, roots.keys(), first, first.time, Times())
  arrange(edit entries, group_by_parent(entries))
  Tree { entries, sampled_at: first.time, ledger: Ledger(first) }
}

pub fn Tree.update(edit self, latest: Sample) {
  missed = @ledger.update(latest)
  refresh_all(edit @entries, latest, missed)
  remove_lingered(edit @entries, latest.time)
  admit(edit @entries, [], latest, @sampled_at, missed)
  @sampled_at = latest.time
  record_trends(edit @entries, @sorted_by)
  rerank(edit @entries, @sorted_by)
}

fn refresh_all(edit entries: List<Entry>, latest: Sample, missed: Times) {
  claim has_same_shape(entries, old entries)

  for edit entry in entries { entry.refresh(latest, time_in(missed, entry.id())) }
}

fn record_trends(edit entries: List<Entry>, measure: Measure) {
  claim has_same_shape(entries, old entries)

  // Old readings don't count, or a spike just before an exit would look sustained as it lingered.
  totals = branch_totals(entries, entry => if entry.is_running() {
    entry.usage.amount(measure)
  } else {
    0
  })

  for edit entry in entries { entry.trend.record(totals[entry.id()]) }
}

fn rerank(edit entries: List<Entry>, measure: Measure) {
  proved require has_no_repeats(entries) and has_parents_first(entries)
  claim has_no_repeats(entries) and is_outline(entries)

  var families = group_by_parent(entries)
  spec before = families
  for _, edit siblings in families { settle(edit siblings, measure) }
  proof reordering_keeps_groups(before, families, entries)
  arrange(edit entries, families)
}

// Lets running siblings trade places. The others keep theirs, and get in nobody's way.
fn settle(edit siblings: List<Entry>, measure: Measure) {
  claim is_permutation(siblings, old siblings)

  running = siblings.filter(entry => entry.is_running())
  new_order = steady_order(running.map(entry => entry.trend), measure)
  spec reordered = new_order.map(place => running[place])
  prove is_permutation(reordered, running) by {
    permutation_map(new_order, range_list(0, running.size), place => running[place])
    prove range_list(0, running.size).map(place => running[place]) == running
  }

  var next = 0
  for at, edit sibling in siblings {
    invariant next == (old siblings)[..at].count(entry => entry.is_running())
    invariant siblings[..at].filter(entry => entry.is_running()) == reordered[..next]
    invariant every done in 0..at {
      if (old siblings)[done].is_running() {
        siblings[done].is_running()
      } else {
        siblings[done] == (old siblings)[done]
      }
    }

    invariant siblings[..at].filter(entry => not entry.is_running())
      == (old siblings)[..at].filter(entry => not entry.is_running())

    if not sibling.is_running() { continue }
    sibling = running[new_order[next]]
    next += 1
  }

  proof permutation_partition(
    siblings,
    entry => entry.is_running(),
    entry => not entry.is_running(),
  )
  proof permutation_partition(
    old siblings,
    entry => entry.is_running(),
    entry => not entry.is_running(),
  )
}

// Sorts siblings at once, with the largest first. Each counts as its whole branch, so that folding
// never changes the order.
pub fn Tree.sort(edit self, measure: Measure) {
  @sorted_by = measure

  // Only what happens from now on can undo this order.
  for edit entry in @entries { entry.trend = Trend.new() }
  totals = branch_totals(@entries, entry => entry.usage.amount(measure))
  var families = group_by_parent(@entries)
  spec before = families
  for _, edit siblings in families { siblings.sort_by(entry => -totals[entry.id()]) }
  proof reordering_keeps_groups(before, families, @entries)
  arrange(edit @entries, families)
}

// Each parent has to come before its children.
fn branch_totals(entries: [Entry], amount: fn(Entry) -> Tenths) -> Map<ProcessId, Tenths> {
  var totals = Map<ProcessId, Tenths>()
  for entry in reverse entries {
    total = totals.get_or_insert(entry.id(), 0) + amount(entry)
    totals[entry.id()] = total
    if entry.parent is some(parent) { totals.get_or_insert(parent, 0) += total }
  }

  totals
}

// A process keeps its last command line if `read_command` has none for it.
pub fn Tree.update_commands(edit self, read_command: fn(ProcessId) -> Text?) {
  for edit entry in @entries {
    if entry.is_running() and read_command(entry.id()) is some(command) { entry.command = command }
  }
}

pub fn Tree.has_children(self, at: Size) -> Bool {
  @entries.get(at + 1) is some(next) and next.depth > @entries[at].depth
}

// A branch stays folded while it's empty, as a build's is between two jobs.
pub fn Tree.set_folded(edit self, at: Size, is_folded: Bool) {
  @entries[at].is_folded = is_folded and @has_children(at)
}

// Unfolds the branches that hide this entry, and no others.
pub fn Tree.unfold_above(edit self, at: Size) {
  var ancestor = @entries[at].parent
  for above in reverse 0..at {
    edit entry = @entries[above]
    if entry.id() != ancestor { continue }
    entry.is_folded = false
    ancestor = entry.parent
  }
}

// `missed` is the time that its children used without a sample seeing it, which counts as its own.
fn Entry.refresh(edit self, latest: Sample, missed: Duration) {
  // An entry is about one process for good, whoever else gets its number.
  claim @id() == (old self).id()

  // A process that isn't in the sample keeps its last readings.
  claim if latest.find(@id()) is none { @usage == old @usage and @status is not :running }

  reading = latest.find(@id()) else {
    if @status is :exited(_) { return }
    @status = if latest.unreadable.has(@id().pid) { :unreadable } else { :exited(latest.time) }
    return
  }

  @status = :running
  @usage = usage_of(reading, reading.cpu_time - @reading.cpu_time + missed, latest.time - @read_at)
  @reading = reading
  @read_at = latest.time
}

fn Entry.has_lingered(self, now: Duration) -> Bool {
  @status is :exited(noticed) and now - noticed >= linger_time
}

fn usage_of(reading: Reading, used: Duration, elapsed: Duration) -> Usage {
  Usage { cpu: cpu_share(used, elapsed), memory: in_mebibytes(reading.resident_bytes) }
}

// The children of an entry that's removed take its place.
fn remove_lingered(edit entries: List<Entry>, now: Duration) {
  proved require has_no_repeats(entries) and has_parents_first(entries)
  claim has_no_repeats(entries) and has_parents_first(entries)

  var parents_of_gone = Map<ProcessId, ProcessId?>()
  for at, listed in replace(edit entries, []) {
    invariant has_no_repeats(entries) and has_parents_first(entries)
    invariant every kept in entries {
      any done in 0..at { (old entries)[done].id() == kept.id() }
    }

    invariant every done in 0..at {
      parents_of_gone.has((old entries)[done].id()) or has_id(entries, (old entries)[done].id())
    }

    invariant every _, heir in parents_of_gone {
      if heir is some(id) { has_id(entries, id) }
    }

    var entry = listed
    if entry.parent is some(parent) and parents_of_gone.has(parent) {
      entry.parent = parents_of_gone[parent]
    }

    if entry.has_lingered(now) {
      parents_of_gone[entry.id()] = entry.parent
    } else {
      entries.push(entry)
    }
  }
}

// Adds `chosen`, and then every descendant of the entries that isn't among them yet. Each goes
// below its siblings, where it pushes none of them down.
fn admit(
  edit entries: List<Entry>,
  chosen: [ProcessId],
  latest: Sample,
  last_sampled: Duration,
  missed: Times,
) {
  proved require has_no_repeats(entries) and has_parents_first(entries)
  claim has_no_repeats(entries) and has_parents_first(entries)

  ids = entries.map(entry => entry.id())
  var watched = Set.of(ids)
  for id in chosen + latest.descendants(ids + chosen) {
    invariant has_no_repeats(entries) and has_parents_first(entries)
    invariant every other: ProcessId { watched.has(other) == has_id(entries, other) }

    if watched.has(id) { continue }
    reading = latest.find(id) else panic("a newcomer comes from this sample")
    parent = latest.parent_of(reading)

    // One that started since the last sample has used all of its time since then. For an older
    // one, the average over its life is all that's known.
    elapsed = latest.time - min(last_sampled, id.started)
    entries.push(Entry {
      reading,
      read_at: latest.time,
      usage: usage_of(reading, reading.cpu_time + time_in(missed, id), elapsed),
      parent: if parent is some(known) and watched.has(known) { known } else { none },
    })

    watched.add(id)
  }
}
