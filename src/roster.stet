// What the samples so far tell of each process that may yet be reaped. Unlike a sample, a roster
// remembers a process while it can't be read, and an orphan's ancestors.
import ./sample { Pid, ProcessId, Reading, Sample }

pub type Parent =
  | known(ProcessId)
  // The last sample didn't tell. This is the nearest ancestor that may still be running.
  | guessed(ProcessId)
  | unknown

pub fn Parent.id(self) -> ProcessId? {
  match self {
    :known(id) | :guessed(id) => id
    :unknown => none
  }
}

// A process as it was last read.
pub data Record {
  id: ProcessId,
  parent: Parent,
  cpu_time: Duration,
  reaped_time: Duration,
  // It's false only if the last sample found it to be a zombie.
  may_be_running: Bool,
}

pub type Roster {
  // The time of the first sample.
  began: Duration,
  pub readonly records: Map<Pid, Record> = Map(),
  // The numbers that the last sample couldn't read. One that was read earlier still has its record.
  unreadable: Set<Pid> = Set(),
  // Those of them that no sample has read, though they've been listed since the first.
  unreadable_from_start: Set<Pid>,
}

pub fn Roster.new(first: Sample) -> Roster {
  var roster = Roster { began: first.time, unreadable_from_start: first.unreadable }
  roster.update(first)
  roster
}

pub fn Roster.update(edit self, latest: Sample) {
  var records = Map<Pid, Record>()
  for pid, reading in latest.running { records[pid] = @record_of(reading, latest) }
  for pid in latest.unreadable {
    last = @records.get(pid) else continue
    records[pid] = Record { ..last, parent: @guess_parent(last, latest), may_be_running: true }
  }

  for pid, zombie in latest.zombies { records[pid] = @record_of(zombie, latest) }
  @records = records
  @unreadable = latest.unreadable
  @unreadable_from_start.retain(pid => latest.unreadable.has(pid))
}

fn Roster.record_of(self, reading: Reading, latest: Sample) -> Record {
  Record {
    id: reading.id,
    parent: @parent_of(reading, latest),
    cpu_time: reading.cpu_time,
    reaped_time: reading.reaped_time,
    may_be_running: not latest.zombies.has(reading.id.pid),
  }
}

fn Roster.parent_of(self, child: Reading, latest: Sample) -> Parent {
  if latest.parent_of(child) is some(parent) { return :known(parent) }

  // An unreadable number is taken to be the process that had it, if that's old enough.
  if child.parent is some(pid)
      and latest.unreadable.has(pid)
      and @records.get(pid) is some(parent)
      and parent.id.started <= child.id.started {
    return :known(parent.id)
  }

  // A parent that exited during the sample is still named by the children that were read first.
  last = @find(child.id) else return :unknown
  @guess_parent(last, latest)
}

fn Roster.guess_parent(self, child: Record, latest: Sample) -> Parent {
  var next = child.parent

  // The limit is for a sample that makes a process its own ancestor.
  for _ in 0..@records.size {
    ancestor = next.id() else break
    if latest.find(ancestor) is not none or latest.unreadable.has(ancestor.pid) {
      return :guessed(ancestor)
    }

    next = @records[ancestor.pid].parent
  }

  :unknown
}

// Returns this very process's record, and never that of another with its number.
pub fn Roster.find(self, id: ProcessId) -> read Record? {
  record = try @records.get(id.pid)
  if record.id == id { record } else { none }
}

// True if it may have been there at the last sample, but no sample up to that one has read it.
pub fn Roster.was_never_read(self, id: ProcessId) -> Bool {
  @unreadable.has(id.pid) and @find(id) is none
}

// True if some of its time may be from before the first sample.
pub fn Roster.was_there_at_start(self, id: ProcessId) -> Bool { id.started <= @began }

// Returns the processes that were there at the first sample, and that this one finds gone though
// they were never read. Each is taken to be as young as it could have been.
pub fn Roster.gone_without_record(self, latest: Sample) -> List<ProcessId> {
  @unreadable_from_start.filter_map(pid => {
    is_there = latest.unreadable.has(pid)
      or (latest.reading_for(pid) is some(reading) and @was_there_at_start(reading.id))
    if is_there { none } else { ProcessId { pid, started: @began } }
  })
}

// Returns each process that may be running and has a parent, with that parent. Ancestors come
// first, and siblings are oldest first.
pub fn Roster.lineage(self) -> List<(ProcessId, ProcessId)> {
  var children = Map<ProcessId?, List<ProcessId>>()
  for _, record in @records {
    if record.may_be_running {
      children.get_or_insert(record.parent.id(), []).push(record.id)
    }
  }

  var pending = children.swap_remove(none) else [], pairs = List<(ProcessId, ProcessId)>()
  while pending.pop() is some(parent) {
    siblings = children.get(parent) else continue
    for child in siblings.sorted_by(id => (id.started, id.pid)) {
      pending.push(child)
      pairs.push((child, parent))
    }
  }

  pairs
}
