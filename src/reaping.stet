// Finds the processor time that samples miss.
//
// Much of a build is spent in processes that come and go between two samples, and even one that's
// seen goes on working after its last. When a parent reaps a child, Linux adds all of the child's
// time to the parent's `reaped_time`. Take away what was already counted, and that's what was
// missed.
import ./debt { Debt, Debts, charge, debt_of, no_debt }
import ./roster { Record, Roster }
import ./sample { ProcessId, Reading, Sample }

pub type Times = Map<ProcessId, Duration>

pub type Ledger {
  // As of the last sample.
  roster: Roster,
  // Counted time that didn't show up in a parent's `reaped_time` when it was expected. The parent
  // may have been read just before it reaped or exited, so this gets one more sample to appear.
  // After that it's forgotten, since a parent that ignores SIGCHLD never gets it.
  overdue: Debts = Map(),
}

pub fn Ledger.new(first: Sample) -> Ledger { Ledger { roster: Roster(first) } }

// Returns the time that's been missed since the last sample, by the parent whose children used it.
pub fn Ledger.update(edit self, latest: Sample) -> Times {
  debts = @debts_by_reaper(latest)
  missed = @missed_time(debts, latest)
  @overdue = @unpaid(debts, latest)
  @roster.update(latest)
  missed
}

fn Ledger.missed_time(self, debts: Debts, latest: Sample) -> Times {
  var missed = Times()
  for _, reading in latest.running {
    time = debt_of(debts, reading.id).surplus(@newly_reaped(reading))
    if time > 0s { missed[reading.id] = time }
  }

  // A zombie's time will pass for counted when it's reaped, so the end of its life is counted now.
  for _, zombie in latest.zombies {
    if @roster.was_never_read(zombie.id) { continue }
    parent = latest.parent_of(zombie) else continue
    last_work = zombie.cpu_time - (@roster.find(zombie.id)?.cpu_time else 0s)
    time = max(last_work, 0s) + debt_of(debts, zombie.id).surplus(@newly_reaped(zombie))
    if time > 0s { missed.get_or_insert(parent, 0s) += time }
  }

  missed
}

// Returns what will be overdue at the next sample.
fn Ledger.unpaid(self, debts: Debts, latest: Sample) -> Debts {
  var unpaid = Debts()
  for id, debt in debts {
    if latest.find(id) is some(reading) { unpaid[id] = debt.after(@newly_reaped(reading)) }
  }

  // An unreadable process keeps all of its debt until it's read again or has gone.
  for pid in latest.unreadable {
    last = @roster.records.get(pid) else continue
    unpaid[last.id] = debt_of(@overdue, last.id).plus(debt_of(debts, last.id))
  }

  unpaid
}

// Returns the time that a process has reaped since the last sample, less what was overdue.
fn Ledger.newly_reaped(self, reading: Reading) -> Duration {
  // There's no telling when it reaped what its first reading shows, so none of that counts.
  if @roster.was_never_read(reading.id) { return 0s }
  reaped = reading.reaped_time - (@roster.find(reading.id)?.reaped_time else 0s)
  debt_of(@overdue, reading.id).surplus(reaped)
}

// Returns the debts that this sample brings, by who may have reaped their time. Where that's
// unclear, each process that may have is charged, so that the time is never counted twice.
fn Ledger.debts_by_reaper(self, latest: Sample) -> Debts {
  var debts = Debts(), from_orphans = Debts(), parentless = @roster.gone_without_record(latest)
  for _, last in @roster.records {
    departure = @departure(last, latest) else continue
    parent = last.parent.id() else {
      parentless.push(last.id)
      continue
    }

    charge(edit debts, parent, departure.debt)
    if departure.orphaned != no_debt { charge(edit from_orphans, parent, departure.orphaned) }
  }

  parentless += @charge_adopters(edit debts, from_orphans, latest)
  @charge_elders(edit debts, parentless, latest)
  debts
}

// What a process leaves to its parent, once a sample doesn't find it running.
data Departure {
  debt: Debt,
  // The part of `debt` whose time may have gone to an adopter instead.
  orphaned: Debt,
}

// Returns none if the process leaves nothing yet.
fn Ledger.departure(self, last: Record, latest: Sample) -> Departure? {
  if latest.find(last.id) is not none { return none }
  overdue = debt_of(@overdue, last.id)

  // A zombie still has its own time. But it may have exited just after it was last read, and left
  // the children whose time is overdue to an adopter.
  if latest.find_unreaped(last.id) is some(zombie) {
    unpaid = overdue.after(zombie.reaped_time - last.reaped_time)
    return if unpaid == no_debt { none } else { Departure { debt: unpaid, orphaned: unpaid } }
  }

  // It has gone or can't be read, so it may have been reaped with all of its time.
  debt = overdue.plus(:known(last.cpu_time + last.reaped_time))
  has_running_parent = last.parent is :known(parent) and latest.find(parent) is not none
  Departure { debt, orphaned: if has_running_parent { overdue } else { debt } }
}

// Any ancestor may have adopted an orphan. So its debt goes down against each in turn, until
// they've reaped enough to cover it. Returns the processes with no known parent at which some was
// still left.
fn Ledger.charge_adopters(
  self,
  edit debts: Debts,
  take from_orphans: Debts,
  latest: Sample,
) -> List<ProcessId> {
  if from_orphans.is_empty() { return [] }
  var rising = from_orphans
  for (child, parent) in reverse @roster.lineage() {
    arrived = rising.swap_remove(child) else continue
    uncovered = arrived.at_most(@shortfall(child, debts, latest))
    charge(edit rising, parent, uncovered)
    charge(edit debts, parent, uncovered)
  }

  rising.keys().filter(top => rising[top].at_most(@shortfall(top, debts, latest)) != no_debt)
}

// Returns the part of a process's debt that it isn't known to have reaped.
fn Ledger.shortfall(self, id: ProcessId, debts: Debts, latest: Sample) -> Debt {
  reading = latest.find_unreaped(id) else return debt_of(debts, id)
  debt_of(debts, id).after(@newly_reaped(reading))
}

// Time has passed up from each of `parentless` to an ancestor that isn't known. If some of that may
// be from before the first sample, then nothing that an older process has just reaped can be
// counted.
fn Ledger.charge_elders(self, edit debts: Debts, parentless: [ProcessId], latest: Sample) {
  from_start = parentless.filter(id => @roster.was_there_at_start(id))
  youngest = from_start.max_by(id => id.started) else return
  earlier =
    @roster.records.filter_map((_, last) => if last.may_be_running { last.id } else { none })
  for id in earlier + latest.running.map((_, reading) => reading.id) {
    if id.started <= youngest.started and id != youngest { debts[id] = :unknown }
  }
}

pub fn time_in(times: Times, id: ProcessId) -> Duration { times.get(id) else 0s }
