// What one look at the machine's processes finds.

// Linux keeps a process number in a signed 32-bit integer.
pub type Pid = Int where 1 <= it < 1 << 31

// Linux reuses a number, so it takes the start time too to name one process.
pub data ProcessId {
  pid: Pid,
  started: Duration,  // since the machine booted
}

pub data Reading {
  id: ProcessId,
  parent: Pid?,
  name: Text,
  // Since the machine booted. On a busy one, that can be well after its sample began.
  taken_at: Duration,
  // All the processor time that its threads have used since it started.
  cpu_time: Duration,
  // All that was used by the children that it has reaped, and by theirs.
  reaped_time: Duration,
  resident_bytes: Size,
  thread_count: Size = 1,
}

// What's found of a process or a thread. It's a zombie from when it begins to exit.
pub type Finding = running(Reading) | zombie(Reading) | gone | unreadable

pub fn Finding.reading(self) -> read Reading? {
  match self {
    :running(reading) | :zombie(reading) => reading
    :gone | :unreadable => none
  }
}

// Processes are read one after another, but each was still running or unreaped, as it's given here,
// once its ancestors had been read. So its time isn't in their `reaped_time` too.
pub type Sample {
  pub readonly time: Duration,  // when it began, since the machine booted
  pub readonly running: Map<Pid, Reading> = Map(),
  // The processes that are exiting or have exited, but haven't been reaped by their parents.
  pub readonly zombies: Map<Pid, Reading> = Map(),
  // The processes that were listed but couldn't be read, and so may or may not be running.
  pub readonly unreadable: Set<Pid> = Set(),
}
  claim every pid, reading in @running { reading.id.pid == pid }
  claim every pid, reading in @zombies { reading.id.pid == pid }

  // Each number is in one state.
  claim every pid, _ in @running { not @zombies.has(pid) and not @unreadable.has(pid) }
  claim every pid, _ in @zombies { not @unreadable.has(pid) }

pub fn Sample.new(time: Duration) -> Sample { Sample { time } }

// This replaces anything that was found for the number before.
pub fn Sample.record(edit self, pid: Pid, take finding: Finding) {
  require if finding.reading() is some(reading) { reading.id.pid == pid }

  if finding is not :running(_) { @running.swap_remove(pid) }
  if finding is not :zombie(_) { @zombies.swap_remove(pid) }
  if finding is not :unreadable { @unreadable.swap_remove(pid) }
  match take finding {
    :running(reading) => @running[pid] = reading
    :zombie(reading) => @zombies[pid] = reading
    :unreadable => @unreadable.add(pid)
    :gone => {}
  }
}

// Leaves out any other processes.
pub fn Sample.keep_only(edit self, pids: Set<Pid>) {
  @running.retain((pid, _) => pids.has(pid))
  @zombies.retain((pid, _) => pids.has(pid))
  @unreadable.retain(pid => pids.has(pid))
}

// Unlike `record`, this leaves the other processes in the order in which they were read.
pub fn Sample.mark_unreadable(edit self, pids: [Pid]) {
  @unreadable.extend(pids)
  @running.retain((pid, _) => not @unreadable.has(pid))
  @zombies.retain((pid, _) => not @unreadable.has(pid))
}

// Returns the reading of whichever process has this number, whether it's running or a zombie.
pub fn Sample.reading_for(self, pid: Pid) -> read Reading? {
  @running.get(pid) else @zombies.get(pid)
}

// Returns this very process's reading, and never that of another with its number.
pub fn Sample.find(self, id: ProcessId) -> read Reading? {
  claim if result is some(reading) { reading.id == id }
  claim (result is not none) == (@running.get(id.pid)?.id == id)

  reading = try @running.get(id.pid)
  if reading.id == id { reading } else { none }
}

// Like `find`, but it finds a zombie too.
pub fn Sample.find_unreaped(self, id: ProcessId) -> read Reading? {
  reading = try @reading_for(id.pid)
  if reading.id == id { reading } else { none }
}

// Processes are read one after another, so a parent's number may have been reused since its child
// was read. Whoever has it then is younger than the child.
pub fn Sample.parent_of(self, child: Reading) -> ProcessId? {
  claim if result is some(parent) {
    child.parent == parent.pid and @find(parent) is not none and parent.started <= child.id.started
  }

  claim every _, other in @running {
    if child.parent == other.id.pid and other.id.started <= child.id.started { result == other.id }
  }

  parent = try @running.get(try child.parent)
  if parent.id.started <= child.id.started { parent.id } else { none }
}

// The parent of this process, if the sample has both running.
pub spec fn Sample.parent_by_id(self, id: ProcessId) -> ProcessId? { @parent_of(try @find(id)) }

// True if each running child of one of these processes is among them, and so each descendant is.
pub spec fn Sample.has_no_child_outside(self, ids: [ProcessId]) -> Bool {
  every id: ProcessId {
    if @parent_by_id(id) is some(parent) and ids.has(parent) { ids.has(id) }
  }
}

fn Sample.children_by_parent(self) -> Map<ProcessId, List<ProcessId>> {
  claim every parent, ids in result {
    every id in ids { @parent_by_id(id) == parent }
  }

  claim every id: ProcessId {
    if @parent_by_id(id) is some(parent) { result.get(parent) is some(ids) and ids.has(id) }
  }

  var children = Map<ProcessId, List<ProcessId>>()
  for _, reading in @running {
    invariant every id: ProcessId {
      if not _rest.has(id.pid) and @parent_by_id(id) is some(parent) {
        children.get(parent) is some(ids) and ids.has(id)
      }
    }

    if @parent_of(reading) is some(parent) { children.get_or_insert(parent, []).push(reading.id) }
  }

  children
}

// Returns the descendants of these processes that aren't among them. Siblings are oldest first.
pub fn Sample.descendants(self, ancestors: [ProcessId]) -> List<ProcessId> {
  // None is repeated.
  claim result.all_distinct(id => id)
  claim every id in result { not ancestors.has(id) }

  // Each is a descendant, and comes after its parent.
  claim every at, id in result {
    @parent_by_id(id) is some(parent) and (ancestors.has(parent) or result[..at].has(parent))
  }

  // None is left out.
  claim @has_no_child_outside(ancestors + result)

  children = @children_by_parent()
  var seen = Set.of(ancestors), pending = copy ancestors, found = List<ProcessId>()
  while pending.pop() is some(parent) {
    invariant every id: ProcessId { seen.has(id) == (ancestors.has(id) or found.has(id)) }
    invariant every id in pending { seen.has(id) }
    invariant found.all_distinct(id => id)
    invariant every id in found { not ancestors.has(id) }
    invariant every at, id in found {
      @parent_by_id(id) is some(above) and (ancestors.has(above) or found[..at].has(above))
    }

    invariant every id: ProcessId {
      if @parent_by_id(id) is some(above) and seen.has(above) { seen.has(id) or pending.has(above) }
    }

    siblings = children.get(parent) else continue
    oldest_first = siblings.sorted_by(id => (id.started, id.pid))
    prove every id in oldest_first { @parent_by_id(id) == parent }
    prove every id: ProcessId {
      if @parent_by_id(id) == parent { oldest_first.has(id) }
    }

    for done, child in oldest_first {
      invariant every id: ProcessId { seen.has(id) == (ancestors.has(id) or found.has(id)) }
      invariant seen.has(parent)
      invariant every id in pending { seen.has(id) }
      invariant found.all_distinct(id => id)
      invariant every id in found { not ancestors.has(id) }
      invariant every at, id in found {
        @parent_by_id(id) is some(above) and (ancestors.has(above) or found[..at].has(above))
      }

      invariant every id: ProcessId {
        if @parent_by_id(id) is some(above) and seen.has(above) {
          seen.has(id) or pending.has(above) or above == parent
        }
      }

      invariant every id in oldest_first[..done] { seen.has(id) }

      if seen.has(child) { continue }
      seen.add(child)
      pending.push(child)
      found.push(child)
    }
  }

  found
}
