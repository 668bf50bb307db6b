// What one look at the machine's processes finds.

// Linux keeps a process number in a signed 32-bit integer.
pub type Pid = Int where 1 <= it < 1 << 31

// Linux reuses a number, so it takes the start time too to name one process.
pub data ProcessId {
  pid: Pid,
  started: Duration,  // since the machine booted
}

pub data Reading {
  id: ProcessId,
  parent: Pid?,
  name: Text,
  // All the processor time that its threads have used since it started.
  cpu_time: Duration,
  // All that was used by the children that it has reaped, and by theirs.
  reaped_time: Duration,
  resident_bytes: Size,
}

pub data Sample {
  time: Duration,  // since the machine booted
  running: Map<Pid, Reading> = Map(),
  // The processes that have exited, but haven't been reaped by their parents.
  zombies: Map<Pid, Reading> = Map(),
  // The processes that were listed but couldn't be read, and so may or may not be running.
  unreadable: Set<Pid> = Set(),
}

// Returns this very process's reading, and never that of another with its number.
pub fn Sample.find(self, id: ProcessId) -> read Reading? {
  claim if result is some(reading) { reading.id == id }
  claim (result is not none) == (@running.get(id.pid)?.id == id)

  reading = try @running.get(id.pid)
  if reading.id == id { reading } else { none }
}

// Like `find`, but it finds a zombie too.
pub fn Sample.find_unreaped(self, id: ProcessId) -> read Reading? {
  if @zombies.get(id.pid) is some(zombie) and zombie.id == id { return zombie }
  @find(id)
}

// Processes are read one after another, so a parent's number may have been reused since its child
// was read. Whoever has it then is younger than the child.
pub fn Sample.parent_of(self, child: Reading) -> ProcessId? {
  parent = try @running.get(try child.parent)
  if parent.id.started <= child.id.started { parent.id } else { none }
}

// Returns the descendants of these processes that aren't among them. Each comes after its
// parent, and siblings are oldest first.
pub fn Sample.descendants(self, ancestors: [ProcessId]) -> List<ProcessId> {
  var children = Map<ProcessId, List<ProcessId>>()
  for _, reading in @running {
    if @parent_of(reading) is some(parent) { children.get_or_insert(parent, []).push(reading.id) }
  }

  var seen = Set.of(ancestors), pending = copy ancestors, found = List<ProcessId>()
  while pending.pop() is some(parent) {
    siblings = children.get(parent) else continue
    for child in siblings.sorted_by(id => (id.started, id.pid)) {
      if seen.has(child) { continue }
      seen.add(child)
      pending.push(child)
      found.push(child)
    }
  }

  found
}

// Returns each running process that has a parent with that parent. Ancestors come first.
pub fn Sample.lineage(self) -> List<(ProcessId, ProcessId)> {
  roots =
    @running.filter_map((_, reading) => if @parent_of(reading) is none { reading.id } else { none })
  @descendants(roots).map(id => {
    (id, @parent_of(@running[id.pid]) else panic("a descendant has a parent"))
  })
}
