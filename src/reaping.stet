// Finds the processor time that samples miss.
//
// Much of a build is spent in processes that come and go between two samples, and even one that's
// seen goes on working after its last. When a parent reaps a child, Linux adds all of the child's
// time to the parent's `reaped_time`. Take away what was already counted, and that's what was
// missed.
import ./sample { Pid, ProcessId, Reading, Sample }

pub type Times = Map<ProcessId, Duration>

// It stands for an amount that the readings don't tell, and is more than any process has used.
const unknown_time = 1_000_000 * 24h

pub type Ledger {
  // The time of the first sample. What was used before it is treated as counted.
  began: Duration,
  // The processes that were there at the first sample, and that no sample has been able to read.
  unread: Set<Pid>,
  // The last sample. It also has the last reading, if there's been one, of each that it couldn't
  // read.
  previous: Sample,
  // The processes whose real parents that sample doesn't tell. Each is down as the child of its
  // nearest ancestor that may still be running.
  adrift: Set<ProcessId> = Set(),
  // Counted time that didn't show up in a parent's `reaped_time` when it was expected. The parent
  // may have been read just before it reaped or exited, so this gets one more sample to appear.
  // After that it's forgotten, since a parent that ignores SIGCHLD never gets it.
  overdue: Times = Map(),
}

pub fn Ledger.new(take first: Sample) -> Ledger {
  Ledger { began: first.time, unread: first.unreadable, previous: first }
}

// Returns the time that's been missed since the last sample, by the parent whose children used it.
pub fn Ledger.update(edit self, latest: Sample) -> Times {
  counted = @counted_by_reaper(latest)
  var missed = Times(), overdue = Times()
  for _, reading in latest.running {
    // There's no telling when it reaped what its first reading shows, so none of that counts.
    unexplained = if @was_never_read(reading.id) {
      -time_in(counted, reading.id)
    } else {
      @unexplained(reading, counted)
    }

    if unexplained > 0s { missed[reading.id] = unexplained }
    if unexplained < 0s { overdue[reading.id] = -unexplained }
  }

  // A zombie's time will pass for counted when it's reaped, so the end of its life is counted now.
  for _, zombie in latest.zombies {
    if @was_never_read(zombie.id) { continue }
    parent = latest.parent_of(zombie) else continue
    last_work = zombie.cpu_time - (@previous.find_unreaped(zombie.id)?.cpu_time else 0s)
    time = max(last_work, 0s) + max(@unexplained(zombie, counted), 0s)
    if time > 0s { missed.get_or_insert(parent, 0s) += time }
  }

  // What's been counted for an unreadable process is remembered until it's read again or has gone.
  for pid in latest.unreadable {
    last = @last_reading(pid) else continue
    overdue[last.id] = time_in(@overdue, last.id) + time_in(counted, last.id)
  }

  @overdue = overdue
  @unread.retain(pid => latest.unreadable.has(pid))
  @remember(latest)
  missed
}

// Makes this the last sample, with its gaps filled in from the one before.
fn Ledger.remember(edit self, latest: Sample) {
  var remembered = copy latest, adrift = Set<ProcessId>()
  for pid in latest.unreadable {
    last = @last_reading(pid) else continue
    remembered.add_running(Reading { ..last, parent: @surviving_ancestor(last, latest) })
    adrift.add(last.id)
  }

  // A parent that exited during the sample is still named by the children that were read first.
  for reading in latest.running.values() + latest.zombies.values() {
    if remembered.parent_of(reading) is not none { continue }
    last = @previous.find_unreaped(reading.id) else continue
    orphan = Reading { ..reading, parent: @surviving_ancestor(last, latest) }
    if latest.zombies.has(orphan.id.pid) {
      remembered.zombies[orphan.id.pid] = orphan
    } else {
      remembered.add_running(orphan)
    }

    adrift.add(reading.id)
  }

  @previous = remembered
  @adrift = adrift
}

fn Ledger.last_reading(self, pid: Pid) -> read Reading? {
  @previous.running.get(pid) else @previous.zombies.get(pid)
}

fn Ledger.was_never_read(self, id: ProcessId) -> Bool {
  @previous.unreadable.has(id.pid) and @previous.find(id) is none
}

// Returns the nearest of a process's ancestors that may still be running.
fn Ledger.surviving_ancestor(self, reading: Reading, latest: Sample) -> Pid? {
  var ancestor = try @previous.parent_of(reading)

  // The limit is for a sample that makes a process its own ancestor.
  for _ in 0..@previous.running.size {
    if latest.find(ancestor) is not none or latest.unreadable.has(ancestor.pid) {
      return ancestor.pid
    }

    ancestor = try @previous.parent_of(@previous.running[ancestor.pid])
  }

  none
}

// Returns the time that a process has reaped since the last sample, less what was already counted.
fn Ledger.unexplained(self, reading: Reading, counted: Times) -> Duration {
  reaped = reading.reaped_time - (@previous.find_unreaped(reading.id)?.reaped_time else 0s)
  max(reaped - time_in(@overdue, reading.id), 0s) - time_in(counted, reading.id)
}

// Returns the time that's been counted for the processes that may have been reaped since the last
// sample, by who may have reaped them. That's the parent. But if it isn't running, or the child
// is adrift, any ancestor may have adopted the child. Then the time goes down against each
// in turn, until they've reaped enough to cover it, and so is never counted twice.
fn Ledger.counted_by_reaper(self, latest: Sample) -> Times {
  var counted = Times(), from_orphans = Times(), untraced = @gone_unread(latest)
  for reading in @previous.running.values() + @previous.zombies.values() {
    if latest.find(reading.id) is not none { continue }

    // It may have exited just after it was last read, and left what's overdue to an adopter.
    var overdue = time_in(@overdue, reading.id), own = reading.cpu_time + reading.reaped_time
    if latest.find_unreaped(reading.id) is some(zombie) {
      (overdue, own) = (max(overdue - (zombie.reaped_time - reading.reaped_time), 0s), 0s)
      if overdue == 0s { continue }
    }

    parent = @previous.parent_of(reading) else {
      untraced.push(reading.id)
      continue
    }

    counted.get_or_insert(parent, 0s) += own + overdue
    may_be_orphan = latest.find(parent) is none or @adrift.has(reading.id)
    orphaned = if may_be_orphan { own + overdue } else { overdue }
    if orphaned > 0s { from_orphans.get_or_insert(parent, 0s) += orphaned }
  }

  untraced += @charge_adopters(edit counted, from_orphans, latest)
  @charge_elders(edit counted, untraced, latest)
  counted
}

// Returns those of `unread` that have gone. Each is taken to be as young as it could have been.
fn Ledger.gone_unread(self, latest: Sample) -> List<ProcessId> {
  @unread.filter_map(pid => {
    reading = latest.running.get(pid) else latest.zombies.get(pid)
    is_there = latest.unreadable.has(pid) or (reading is some(found) and found.id.started <= @began)
    if is_there { none } else { ProcessId { pid, started: @began } }
  })
}

// Passes orphans' time up the tree. Returns the processes with no known parent at which some was
// still left.
fn Ledger.charge_adopters(
  self,
  edit counted: Times,
  take from_orphans: Times,
  latest: Sample,
) -> List<ProcessId> {
  if from_orphans.is_empty() { return [] }
  var owed = from_orphans
  for (child, parent) in reverse @previous.lineage() {
    time = min(owed.swap_remove(child) else continue, @shortfall(child, counted, latest))
    owed.get_or_insert(parent, 0s) += time
    counted.get_or_insert(parent, 0s) += time
  }

  owed.keys().filter(top => owed[top] > 0s and @shortfall(top, counted, latest) > 0s)
}

// Returns how far what a process has reaped may fall short of what's down against it.
fn Ledger.shortfall(self, id: ProcessId, counted: Times, latest: Sample) -> Duration {
  reading = latest.find_unreaped(id) else return time_in(counted, id)
  max(-@unexplained(reading, counted), 0s)
}

// Time has passed up from each of `untraced` to an ancestor that isn't known. If some of that may
// be from before the first sample, then nothing that an older process has just reaped can be
// counted.
fn Ledger.charge_elders(self, edit counted: Times, untraced: [ProcessId], latest: Sample) {
  youngest = untraced.filter(id => id.started <= @began).max_by(id => id.started) else return
  for reading in @previous.running.values() + latest.running.values() {
    if reading.id.started <= youngest.started and reading.id != youngest {
      counted[reading.id] = unknown_time
    }
  }
}

pub fn time_in(times: Times, id: ProcessId) -> Duration { times.get(id) else 0s }
