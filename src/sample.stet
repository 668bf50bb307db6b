// What one look at the machine's processes finds.

// Linux keeps a process number in a signed 32-bit integer.
pub type Pid = Int where 1 <= it < 1 << 31

// Linux reuses a number, so it takes the start time too to name one process.
pub data ProcessId {
  pid: Pid,
  started: Duration,  // since the machine booted
}

pub data Reading {
  id: ProcessId,
  parent: Pid?,
  name: Text,
  // All the processor time that its threads have used since it started.
  cpu_time: Duration,
  resident_bytes: Size,
}

pub data Sample {
  time: Duration,  // since the machine booted
  running: Map<Pid, Reading> = Map(),
  // The processes that were listed but couldn't be read, and so may or may not be running.
  unreadable: Set<Pid> = Set(),
}
