// Made-up processes, and what else the tests of several modules share.
import sim
import system
import unix { Process }
import ./sample { Pid, ProcessId, Reading, Sample }

// A process as a test describes it. `cpu` and `reaped` are the hundredths of a second that are
// added to its own time and to its children's in the coming second.
pub data Job {
  pid: Pid,
  name: Text,
  parent: Pid = 1,
  cpu: Size = 0,
  reaped: Size = 0,
  mib: Size = 1,
  // Tenths to add to `cpu` and `mib`, for figures that aren't whole.
  tenths: (Size, Size) = (0, 0),
  is_zombie: Bool = false,
  is_unreadable: Bool = false,
}

pub const editor = Job { pid: 10, name: "editor" }
pub const make = Job { pid: 20, name: "make", parent: 10 }
pub const cc = Job { pid: 30, name: "cc", parent: 20 }
pub const tests = Job { pid: 40, name: "tests", parent: 10 }
pub const stranger = Job { pid: 50, name: "stranger" }

// It has the editor's number, so a `Desk` watches either.
pub const sh = Job { pid: 10, name: "sh", mib: 2 }

pub fn unreadable(job: Job) -> Job { Job { ..job, is_unreadable: true } }

// Returns a child of the editor or sh.
pub fn child(pid: Pid, name: Str, cpu: Size = 0, mib: Size = 1) -> Job {
  Job { pid, name, parent: editor.pid, cpu, mib }
}

// Returns idle children of the editor or sh.
pub fn workers(count: Int) -> List<Job> { List.filled_by(count, i => child(100 + i, "worker")) }

// A machine whose clock moves on a second with each sample.
pub type World { latest: Sample = Sample.new(1h) }

pub fn World.new() -> World { World {} }

// Returns a sample in which there are just these jobs. A job is the same process as in the last
// sample if it has the same number and name.
pub fn World.next(edit self, jobs: [Job]) -> Sample {
  var next = Sample.new(@latest.time + 1s)
  for job in jobs {
    var reading = Reading {
      id: ProcessId { pid: job.pid, started: @latest.time },
      parent: job.parent,
      name: job.name,
      taken_at: next.time,
      cpu_time: 10ms * job.cpu + 1ms * job.tenths.0,
      reaped_time: 10ms * job.reaped,
      resident_bytes: (job.mib << 20) + (job.tenths.1 << 20) / 10,
    }

    if @latest.reading_for(job.pid) is some(earlier) and earlier.name == job.name {
      reading.id = earlier.id
      reading.cpu_time += earlier.cpu_time
      reading.reaped_time += earlier.reaped_time
    }

    next.record(job.pid, if job.is_zombie { :zombie(reading) } else { :running(reading) })
  }

  @latest = next
  next.mark_unreadable(jobs.filter(job => job.is_unreadable).map(job => job.pid))
  next
}

pub const page_bytes = 4096

// Returns a process's line in /proc/PID/stat. Its times are in hundredths of a second.
pub fn stat_line(
  pid: Int,
  name: Str,
  parent: Int = 1,
  ticks: Int = 0,
  pages: Int = 256,
  state: Str = "S",
  threads: Int = 1,
  flags: Int = 0x400000,
  reaped_ticks: Int = 0,
  started: Int = 0,
) -> List<u8> {
  concat([
    "{pid} ({name}) {state} {parent} 7 7 0 -1 {flags} 100 0 0 0 {ticks} 0 {reaped_ticks} 0 ",
    "20 0 {threads} 0 {started} 3133440 {pages} ",
    "18446744073709551615 0 0 0 0 0 0 0 0 0 0 0 0 17 0 0 0 0 0 0\n",
  ])
}

// Has the simulated clock end each wait just when it's due, with no faults but the test's own.
pub fn keep_exact_time() {
  run_as_written()
  sim.set_max_delay(0s)
}

pub fn ticks_since_boot() -> Int { Process.read_clock(:since_boot) / 10_000_000 }

pub fn path_of(at: system.At) -> Text {
  :path(path) = at else panic("the program opens no folder")
  path.display()
}
