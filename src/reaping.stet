// Finds the processor time that samples miss.
//
// Much of a build is spent in processes that come and go between two samples, and even one that's
// seen goes on working after its last. When a parent reaps a child, Linux adds all of the child's
// time to the parent's `reaped_time`. Take away what was already counted, and that's what was
// missed.
import ./debt { Debt, Debts, charge, debt_of, no_debt }
import ./sample { Pid, ProcessId, Reading, Sample }

pub type Times = Map<ProcessId, Duration>

pub type Ledger {
  // The time of the first sample. What was used before it is treated as counted.
  began: Duration,
  // The processes that were there at the first sample, and that no sample has been able to read.
  unread: Set<Pid>,
  // The last sample. It also has the last reading, if there's been one, of each that it couldn't
  // read.
  previous: Sample,
  // The processes whose real parents that sample doesn't tell. Each is down as the child of its
  // nearest ancestor that may still be running.
  adrift: Set<ProcessId> = Set(),
  // Counted time that didn't show up in a parent's `reaped_time` when it was expected. The parent
  // may have been read just before it reaped or exited, so this gets one more sample to appear.
  // After that it's forgotten, since a parent that ignores SIGCHLD never gets it.
  overdue: Debts = Map(),
}

pub fn Ledger.new(take first: Sample) -> Ledger {
  Ledger { began: first.time, unread: first.unreadable, previous: first }
}

// Returns the time that's been missed since the last sample, by the parent whose children used it.
pub fn Ledger.update(edit self, latest: Sample) -> Times {
  debts = @debts_by_reaper(latest)
  missed = @missed_time(debts, latest)
  @overdue = @unpaid(debts, latest)
  @unread.retain(pid => latest.unreadable.has(pid))
  @remember(latest)
  missed
}

fn Ledger.missed_time(self, debts: Debts, latest: Sample) -> Times {
  var missed = Times()
  for _, reading in latest.running {
    time = debt_of(debts, reading.id).surplus(@newly_reaped(reading))
    if time > 0s { missed[reading.id] = time }
  }

  // A zombie's time will pass for counted when it's reaped, so the end of its life is counted now.
  for _, zombie in latest.zombies {
    if @was_never_read(zombie.id) { continue }
    parent = latest.parent_of(zombie) else continue
    last_work = zombie.cpu_time - (@previous.find_unreaped(zombie.id)?.cpu_time else 0s)
    time = max(last_work, 0s) + debt_of(debts, zombie.id).surplus(@newly_reaped(zombie))
    if time > 0s { missed.get_or_insert(parent, 0s) += time }
  }

  missed
}

// Returns what will be overdue at the next sample.
fn Ledger.unpaid(self, debts: Debts, latest: Sample) -> Debts {
  var unpaid = Debts()
  for id, debt in debts {
    if latest.find(id) is some(reading) { unpaid[id] = debt.after(@newly_reaped(reading)) }
  }

  // An unreadable process keeps all of its debt until it's read again or has gone.
  for pid in latest.unreadable {
    last = @last_reading(pid) else continue
    unpaid[last.id] = debt_of(@overdue, last.id).plus(debt_of(debts, last.id))
  }

  unpaid
}

// Makes this the last sample, with its gaps filled in from the one before.
fn Ledger.remember(edit self, latest: Sample) {
  var remembered = copy latest, adrift = Set<ProcessId>()
  for pid in latest.unreadable {
    last = @last_reading(pid) else continue
    remembered.add_running(Reading { ..last, parent: @surviving_ancestor(last, latest) })
    adrift.add(last.id)
  }

  // A parent that exited during the sample is still named by the children that were read first.
  for reading in latest.running.values() + latest.zombies.values() {
    if remembered.parent_of(reading) is not none { continue }
    last = @previous.find_unreaped(reading.id) else continue
    orphan = Reading { ..reading, parent: @surviving_ancestor(last, latest) }
    if latest.zombies.has(orphan.id.pid) {
      remembered.zombies[orphan.id.pid] = orphan
    } else {
      remembered.add_running(orphan)
    }

    adrift.add(reading.id)
  }

  @previous = remembered
  @adrift = adrift
}

fn Ledger.last_reading(self, pid: Pid) -> read Reading? {
  @previous.running.get(pid) else @previous.zombies.get(pid)
}

fn Ledger.was_never_read(self, id: ProcessId) -> Bool {
  @previous.unreadable.has(id.pid) and @previous.find(id) is none
}

// Returns the nearest of a process's ancestors that may still be running.
fn Ledger.surviving_ancestor(self, reading: Reading, latest: Sample) -> Pid? {
  var ancestor = try @previous.parent_of(reading)

  // The limit is for a sample that makes a process its own ancestor.
  for _ in 0..@previous.running.size {
    if latest.find(ancestor) is not none or latest.unreadable.has(ancestor.pid) {
      return ancestor.pid
    }

    ancestor = try @previous.parent_of(@previous.running[ancestor.pid])
  }

  none
}

// Returns the time that a process has reaped since the last sample, less what was overdue.
fn Ledger.newly_reaped(self, reading: Reading) -> Duration {
  // There's no telling when it reaped what its first reading shows, so none of that counts.
  if @was_never_read(reading.id) { return 0s }
  reaped = reading.reaped_time - (@previous.find_unreaped(reading.id)?.reaped_time else 0s)
  debt_of(@overdue, reading.id).surplus(reaped)
}

// Returns the debts that this sample brings, by who may have reaped their time. Where that's
// unclear, each process that may have is charged, so that the time is never counted twice.
fn Ledger.debts_by_reaper(self, latest: Sample) -> Debts {
  var debts = Debts(), from_orphans = Debts(), untraced = @gone_unread(latest)
  for departure in @departures(latest) {
    parent = departure.parent else {
      untraced.push(departure.id)
      continue
    }

    charge(edit debts, parent, departure.debt)
    if departure.orphaned != no_debt { charge(edit from_orphans, parent, departure.orphaned) }
  }

  untraced += @charge_adopters(edit debts, from_orphans, latest)
  @charge_elders(edit debts, untraced, latest)
  debts
}

// What a process leaves to others, once a sample doesn't find it running.
data Departure {
  id: ProcessId,
  parent: ProcessId?,
  debt: Debt,
  // The part of `debt` whose time may have gone to an adopter, and not through the parent.
  orphaned: Debt,
}

fn Ledger.departures(self, latest: Sample) -> List<Departure> {
  (@previous.running.values() + @previous.zombies.values()).filter_map(last => {
    if latest.find(last.id) is not none { return none }
    match latest.find_unreaped(last.id) {
      some(zombie) => @departure_of_zombie(last, zombie)
      none => @departure_of_missing(last, latest)
    }
  })
}

// A zombie still has its own time. But it may have exited just after it was last read, and left the
// children whose time is overdue to an adopter.
fn Ledger.departure_of_zombie(self, last: Reading, zombie: Reading) -> Departure? {
  debt = debt_of(@overdue, last.id).after(zombie.reaped_time - last.reaped_time)
  if debt == no_debt { return none }
  Departure { id: last.id, parent: @previous.parent_of(last), debt, orphaned: debt }
}

// A process that has gone or can't be read may have been reaped, with all of its time. That was by
// its parent, unless the parent isn't running or isn't known.
fn Ledger.departure_of_missing(self, last: Reading, latest: Sample) -> Departure {
  parent = @previous.parent_of(last)
  overdue = debt_of(@overdue, last.id)
  debt = overdue.plus(:known(last.cpu_time + last.reaped_time))
  has_parent = parent is some(id) and latest.find(id) is not none and not @adrift.has(last.id)
  Departure { id: last.id, parent, debt, orphaned: if has_parent { overdue } else { debt } }
}

// Returns those of `unread` that have gone. Each is taken to be as young as it could have been.
fn Ledger.gone_unread(self, latest: Sample) -> List<ProcessId> {
  @unread.filter_map(pid => {
    reading = latest.running.get(pid) else latest.zombies.get(pid)
    is_there = latest.unreadable.has(pid) or (reading is some(found) and found.id.started <= @began)
    if is_there { none } else { ProcessId { pid, started: @began } }
  })
}

// Any ancestor may have adopted an orphan. So its debt goes down against each in turn, until
// they've reaped enough to cover it. Returns the processes with no known parent at which some was
// still left.
fn Ledger.charge_adopters(
  self,
  edit debts: Debts,
  take from_orphans: Debts,
  latest: Sample,
) -> List<ProcessId> {
  if from_orphans.is_empty() { return [] }
  var rising = from_orphans
  for (child, parent) in reverse @previous.lineage() {
    arrived = rising.swap_remove(child) else continue
    uncovered = arrived.at_most(@shortfall(child, debts, latest))
    charge(edit rising, parent, uncovered)
    charge(edit debts, parent, uncovered)
  }

  rising.keys().filter(top => rising[top].at_most(@shortfall(top, debts, latest)) != no_debt)
}

// Returns the part of a process's debt that it isn't known to have reaped.
fn Ledger.shortfall(self, id: ProcessId, debts: Debts, latest: Sample) -> Debt {
  reading = latest.find_unreaped(id) else return debt_of(debts, id)
  debt_of(debts, id).after(@newly_reaped(reading))
}

// Time has passed up from each of `untraced` to an ancestor that isn't known. If some of that may
// be from before the first sample, then nothing that an older process has just reaped can be
// counted.
fn Ledger.charge_elders(self, edit debts: Debts, untraced: [ProcessId], latest: Sample) {
  youngest = untraced.filter(id => id.started <= @began).max_by(id => id.started) else return
  for reading in @previous.running.values() + latest.running.values() {
    if reading.id.started <= youngest.started and reading.id != youngest {
      debts[reading.id] = :unknown
    }
  }
}

pub fn time_in(times: Times, id: ProcessId) -> Duration { times.get(id) else 0s }
