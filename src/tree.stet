// The watched processes, and how each sample changes them.
import ./order { Trend, steady_order }
import ./reaping { Ledger, Times, time_in }
import ./sample { Pid, ProcessId, Reading, Sample }
import ./usage { Measure, Tenths, Usage, cpu_share, in_mebibytes }

const linger_time = 5s

pub type Status =
  | running
  // Something has its number, but couldn't be read.
  | unreadable
  // It has the time of the first sample that the process was missing from.
  | exited(Duration)

pub data Entry {
  status: Status = :running,
  // These three are from the last sample in which the process was running.
  reading: Reading,
  read_at: Duration,
  usage: Usage,
  // Its command line, which tells processes of one name apart.
  command: Text = "",
  // The nearest ancestor that's in the tree. Linux gives an orphan a new parent, but it's still
  // part of the cost of whatever started it, so it stays in that branch.
  parent: ProcessId?,
  depth: Size = 0,
  is_folded: Bool = false,
  // Of its whole branch, in the measure that the tree is sorted by.
  trend: Trend = Trend.new(),
}

pub fn Entry.id(self) -> ProcessId { @reading.id }

pub fn Entry.is_running(self) -> Bool { @status is :running }

pub type Tree {
  // From the top of the screen down. An entry's descendants are the deeper ones that follow it.
  pub readonly entries: List<Entry> = [],
  pub readonly sorted_by: Measure = :cpu,
  sampled_at: Duration,
  ledger: Ledger,
}

pub type ChoiceError = not_running(Pid) | unreadable(Pid)

pub fn Tree.new(chosen: [Pid], first: Sample) -> Tree {
  var roots = Set<ProcessId>()
  for pid in chosen {
    if first.unreadable.has(pid) { fail ChoiceError.unreadable(pid) }
    reading = first.running.get(pid) else fail ChoiceError.not_running(pid)
    roots.add(reading.id)
  }

  var tree = Tree { sampled_at: first.time, ledger: Ledger(first) }
  tree.admit(roots.keys() + first.descendants(roots.keys()), first, Times())
  tree.arrange((edit _siblings) => {})
  tree
}

pub fn Tree.update(edit self, latest: Sample) {
  missed = @ledger.update(latest)
  for edit entry in @entries { entry.refresh(latest, time_in(missed, entry.id())) }
  @remove_where(entry => entry.has_lingered(latest.time))
  @admit(latest.descendants(@entries.map(entry => entry.id())), latest, missed)
  @sampled_at = latest.time

  // Old readings don't count, or a spike just before an exit would look sustained as it lingered.
  measure = @sorted_by
  totals = @branch_totals(entry => if entry.is_running() { entry.usage.amount(measure) } else { 0 })
  for edit entry in @entries { entry.trend.record(totals[entry.id()]) }
  @arrange((edit siblings) => settle(edit siblings, measure))
}

// Lets running siblings trade places. The others keep theirs, and get in nobody's way.
fn settle(edit siblings: List<Entry>, measure: Measure) {
  running = siblings.filter(entry => entry.is_running())
  new_order = steady_order(running.map(entry => entry.trend), measure)
  var next = 0
  for edit sibling in siblings {
    if not sibling.is_running() { continue }
    sibling = running[new_order[next]]
    next += 1
  }
}

// Sorts siblings at once, with the largest first. Each counts as its whole branch, so that folding
// never changes the order.
pub fn Tree.sort(edit self, measure: Measure) {
  @sorted_by = measure

  // Only what happens from now on can undo this order.
  for edit entry in @entries { entry.trend = Trend.new() }
  totals = @branch_totals(entry => entry.usage.amount(measure))
  @arrange((edit siblings) => siblings.sort_by(entry => -totals[entry.id()]))
}

// Each parent has to come before its children.
fn Tree.branch_totals(self, amount: fn(Entry) -> Tenths) -> Map<ProcessId, Tenths> {
  var totals = Map<ProcessId, Tenths>()
  for entry in reverse @entries {
    total = totals.get_or_insert(entry.id(), 0) + amount(entry)
    totals[entry.id()] = total
    if entry.parent is some(parent) { totals.get_or_insert(parent, 0) += total }
  }

  totals
}

// A process keeps its last command line if `read_command` has none for it.
pub fn Tree.update_commands(edit self, read_command: fn(ProcessId) -> Text?) {
  for edit entry in @entries {
    if entry.is_running() and read_command(entry.id()) is some(command) { entry.command = command }
  }
}

pub fn Tree.has_children(self, at: Size) -> Bool {
  @entries.get(at + 1) is some(next) and next.depth > @entries[at].depth
}

// A branch stays folded while it's empty, as a build's is between two jobs.
pub fn Tree.set_folded(edit self, at: Size, is_folded: Bool) {
  @entries[at].is_folded = is_folded and @has_children(at)
}

// Unfolds the branches that hide this entry, and no others.
pub fn Tree.unfold_above(edit self, at: Size) {
  var ancestor = @entries[at].parent
  for above in reverse 0..at {
    edit entry = @entries[above]
    if entry.id() != ancestor { continue }
    entry.is_folded = false
    ancestor = entry.parent
  }
}

// `missed` is the time that its children used without a sample seeing it, which counts as its own.
fn Entry.refresh(edit self, latest: Sample, missed: Duration) {
  // An entry is about one process for good, whoever else gets its number.
  claim @id() == (old self).id()

  // A process that isn't in the sample keeps its last readings.
  claim if latest.find(@id()) is none { @usage == old @usage and @status is not :running }

  reading = latest.find(@id()) else {
    if @status is :exited(_) { return }
    @status = if latest.unreadable.has(@id().pid) { :unreadable } else { :exited(latest.time) }
    return
  }

  @status = :running
  @usage = usage_of(reading, reading.cpu_time - @reading.cpu_time + missed, latest.time - @read_at)
  @reading = reading
  @read_at = latest.time
}

fn Entry.has_lingered(self, now: Duration) -> Bool {
  @status is :exited(noticed) and now - noticed >= linger_time
}

fn usage_of(reading: Reading, used: Duration, elapsed: Duration) -> Usage {
  Usage { cpu: cpu_share(used, elapsed), memory: in_mebibytes(reading.resident_bytes) }
}

// The children of an entry that's removed take its place.
fn Tree.remove_where(edit self, is_gone: fn(Entry) -> Bool) {
  var parents_of_gone = Map<ProcessId, ProcessId?>()
  for edit entry in @entries {
    if entry.parent is some(parent) and parents_of_gone.has(parent) {
      entry.parent = parents_of_gone[parent]
    }

    if is_gone(entry) { parents_of_gone[entry.id()] = entry.parent }
  }

  @entries.retain(entry => not parents_of_gone.has(entry.id()))
}

// Adds each newcomer below its siblings, where it pushes none of them down.
fn Tree.admit(edit self, newcomers: [ProcessId], latest: Sample, missed: Times) {
  watched = Set.of(@entries.map(entry => entry.id()) + newcomers)
  for id in newcomers {
    reading = latest.find(id) else panic("a newcomer comes from this sample")
    parent = latest.parent_of(reading)

    // One that started since the last sample has used all of its time since then. For an older
    // one, the average over its life is all that's known.
    elapsed = latest.time - min(@sampled_at, id.started)
    @entries.push(Entry {
      reading,
      read_at: latest.time,
      usage: usage_of(reading, reading.cpu_time + time_in(missed, id), elapsed),
      parent: if parent is some(known) and watched.has(known) { known } else { none },
    })
  }
}

// Puts each entry below its parent, in the order that `reorder` gives each set of siblings, and
// sets its depth. It doesn't recurse, since a chain of processes can be as long as the machine
// allows.
fn Tree.arrange(edit self, reorder: fn(edit List<Entry>)) {
  var families = @entries.group_by(entry => entry.parent)
  for _, edit siblings in families { reorder(edit siblings) }

  roots = families.swap_remove(none) else []
  var pending = roots.reversed().map(root => Entry { ..root, depth: 0 })
  @entries.clear()
  while pending.pop() is some(entry) {
    children = families.swap_remove(entry.id()) else []
    for child in reverse children { pending.push(Entry { ..child, depth: entry.depth + 1 }) }
    @entries.push(entry)
  }
}
