// Samples the machine's processes through /proc.
import io
import unix { Machine, Process }
import ./sample { Finding, Pid, ProcessId, Reading, Sample }

// The unit of the times in /proc. It's part of Linux's interface, whatever rate the kernel runs at.
const tick = 10ms

// PF_EXITING, which a thread sets in its flags before it lets go of the process's memory.
const exiting_flag = 0x4

// How often to look at a process's threads if they keep changing, before it's left as unreadable.
const looks_at_threads = 5

// True if both are of one process, at the same stage of its life.
fn are_alike(one: Finding, other: Finding) -> Bool {
  one.reading()?.id == other.reading()?.id and (one is :running(_)) == (other is :running(_))
}

// Returns the bytes in a page, which is the unit of the memory sizes in /proc.
pub fn page_size() -> Int? {
  :ok(memory) = Machine.memory() else return none
  memory.page
}

// Reads every process, since /proc tells who a process's parent is, but not who its children are.
pub fn take_sample(page_bytes: Int) -> Sample {
  var found = Sample.new(now())

  // There's no telling who's above an unreadable process, so the ones below it may be read first.
  var read_early = Map<Pid, Finding>()
  for (pid, finding) in take read_ancestors_first(page_bytes) {
    if finding.reading()?.parent is some(parent)
        and (found.unreadable.has(parent) or read_early.has(parent)) {
      read_early[pid] = finding
    }

    found.record(pid, finding)
  }

  changed =
    read_early.keys().filter(pid => not are_alike(read_process(pid, page_bytes), read_early[pid]))
  found.mark_unreadable(changed)

  // One that couldn't be read may only have been on its way out.
  found.keep_only(Set.of(list_pids()))
  found
}

// The sample that time counts from. A process that was reaped during it has no reading, so its time
// has to be in an ancestor's `reaped_time`, or it would later pass for new work. So those are read
// again. Time only moves up the tree, and none can slip past if descendants come first.
pub fn take_first_sample(page_bytes: Int) -> Sample {
  var found = take_sample(page_bytes), unreadable = List<Pid>()
  for reading in found.running.values().reversed() {
    pid = reading.id.pid
    finding = read_stat("/proc/{pid}", pid, page_bytes)
    if finding is :unreadable { unreadable.push(pid) }
    if finding.reading() is some(again) and again.id == reading.id {
      found.record(pid, :running(Reading { ..reading, reaped_time: again.reaped_time }))
    }
  }

  found.mark_unreadable(unreadable)
  found
}

// A parent's number is above its child's only once numbers have wrapped around. The child is then
// read again after it.
fn read_ancestors_first(page_bytes: Int) -> List<(Pid, Finding)> {
  listed = list_pids().sorted()
  var unread = Set.of(listed), waiting = List<Pid>(), findings = List<(Pid, Finding)>()
  for next in listed {
    if unread.swap_remove(next) { waiting.push(next) }
    while waiting.pop() is some(pid) {
      finding = read_process(pid, page_bytes)
      if finding.reading()?.parent is some(parent) and unread.swap_remove(parent) {
        waiting += [pid, parent]
      } else {
        findings.push((pid, finding))
      }
    }
  }

  findings
}

fn now() -> Duration { Process.read_clock(:since_boot) / 1000 * 1us }

fn list_pids() -> List<Pid> {
  io.list_names("/proc").filter_map(name => Pid.of(try name.parse_digits(10)))
}

// /proc/PID has the times of all threads, but the state and the memory are as the first one sees
// them. The others can run on after that has ended.
fn read_process(pid: Pid, page_bytes: Int) -> Finding {
  first = read_stat("/proc/{pid}", pid, page_bytes)
  :zombie(reading) = first else return first
  for _ in 0..looks_at_threads {
    if read_threads(reading, page_bytes) is some(finding) { return finding }
  }

  :unreadable
}

// For a process whose first thread has begun to exit. Returns none if it's unclear whether all
// have.
fn read_threads(process: Reading, page_bytes: Int) -> Finding? {
  pid = process.id.pid
  others = try other_thread_folders(pid)
  listed = others.size + 1

  // Threads that have begun to exit can start no more.
  first_round = read_round(others, pid, listed, page_bytes)
  if first_round is :one_runs(thread) { return running_through(process, thread) }

  // So if they're all still there, none had gone by the time that they were counted.
  second_round = read_round(others, pid, listed, page_bytes)
  if second_round is :one_runs(thread) { return running_through(process, thread) }

  // This gives the process's last times, unless an exec has made another thread the first.
  have_others_exited = first_round is :all_exiting and second_round is :all_exiting
  match read_stat("/proc/{pid}", pid, page_bytes) {
    :running(thread) => running_through(process, thread)
    :zombie(last) if have_others_exited and last.thread_count == listed => :zombie(last)
    :zombie(_) | :gone | :unreadable => none
  }
}

// What one read of each thread finds.
type Round = one_runs(Reading) | all_exiting | unclear

// A listing can miss a thread, so the kernel's count has to match the number that were `listed`.
fn read_round(folders: [Path], pid: Pid, listed: Int, page_bytes: Int) -> Round {
  var are_all_exiting = true
  for folder in folders {
    match take read_stat(folder, pid, page_bytes) {
      :running(thread) => return :one_runs(thread)
      :zombie(thread) if thread.thread_count == listed => {}
      :zombie(_) | :gone | :unreadable => are_all_exiting = false
    }
  }

  if are_all_exiting { :all_exiting } else { :unclear }
}

// Only a thread that's running can see the process's memory.
fn running_through(process: Reading, thread: Reading) -> Finding {
  :running(Reading { ..process, resident_bytes: thread.resident_bytes })
}

// Leaves out the first thread, and returns none if they can't be listed. A process that has gone
// has no threads.
fn other_thread_folders(pid: Pid) -> List<Path>? {
  names = io.list_names("/proc/{pid}/task") catch e {
    return if e.reason is :missing { [] } else { none }
  }

  names.filter(name => name != "{pid}").map(name => "/proc/{pid}/task/{name}")
}

fn read_stat(folder: Path, pid: Pid, page_bytes: Int) -> Finding {
  // If a process is reaped while its file is open, the read fails with an error that has no name
  // here. A second try then finds that the file is missing.
  for _ in 0..2 {
    (stat, taken_at) = read_with_time("{folder}/stat") catch e {
      if e.reason is :missing { return :gone }
      continue
    }

    return parse_stat(pid, stat, taken_at, page_bytes) else :unreadable
  }

  :unreadable
}

// If the program is held up during a read, there's no telling when the kernel answered. So then it
// reads the file once more.
fn read_with_time(path: Path) -> (List<u8>, Duration) {
  began = now()
  contents = io.read(path)
  if now() - began < tick { (contents, began) } else { (io.read(path), now()) }
}

// Returns a process's command line, or none if it has exited or is hiding that.
pub fn read_command(id: ProcessId, page_bytes: Int) -> Text? {
  cmdline = try (read_cmdline("/proc/{id.pid}") else read_thread_cmdline(id.pid))

  // If it has the number now, then it had it during that read.
  :running(reading) = read_process(id.pid, page_bytes) else return none
  if reading.id != id { return none }
  format_command(cmdline, reading.name)
}

// It's in the process's memory, so a thread that has let go of that has none.
fn read_cmdline(folder: Path) -> List<u8>? {
  cmdline = io.read("{folder}/cmdline") catch _ { return none }
  if cmdline.is_empty() { none } else { cmdline }
}

fn read_thread_cmdline(pid: Pid) -> List<u8>? {
  for folder in try other_thread_folders(pid) {
    if read_cmdline(folder) is some(cmdline) { return cmdline }
  }

  none
}

// Joins the words of /proc/PID/cmdline, without a first one that only repeats the process's name.
fn format_command(cmdline: [u8], name: Str) -> Text {
  words = cmdline.split(0).filter(word => not word.is_empty()).map(word => word.utf8_lossy())
  repeats_name =
    words.first() is some(program) and (program == name or program.ends_with("/{name}"))
  words[if repeats_name { 1 } else { 0 }..].join(" ")
}

// Parses a process's or a thread's stat. The fields are numbered as in proc_pid_stat(5).
fn parse_stat(pid: Pid, stat: [u8], taken_at: Duration, page_bytes: Int) -> Finding? {
  // A process picks its own name, which may hold any byte, including spaces and parentheses.
  (head, some(tail)) = stat.cut_last(')') else return none
  name = try head.cut('(').1
  fields = tail.words().list()

  // It's being reaped, and there's no telling whether its parent has its time yet.
  state = try fields.first()
  if state == "X" { return :unreadable }

  resident_pages = try number_in(fields, 24)
  reading = Reading {
    id: ProcessId { pid, started: try time_in(fields, 22) },
    parent: Pid.of(try number_in(fields, 4)),
    name: name.utf8_lossy(),
    taken_at,
    cpu_time: (try time_in(fields, 14)) + (try time_in(fields, 15)),
    reaped_time: (try time_in(fields, 16)) + (try time_in(fields, 17)),
    resident_bytes: try Size.of(try resident_pages.checked_mul(page_bytes)),
    thread_count: try number_in(fields, 20),
  }

  // Freeing a large process's memory takes a while, and its size reads as 0 from the start.
  is_exiting = (try number_in(fields, 9)) & exiting_flag != 0
  if state == "Z" or is_exiting { :zombie(reading) } else { :running(reading) }
}

fn time_in(fields: [[u8]], field_number: Int) -> Duration? {
  tick * (try number_in(fields, field_number))
}

// `fields` are those after the name, which is the second.
fn number_in(fields: [[u8]], field_number: Int) -> Size? {
  field = try fields.get(field_number - 3)
  Size.of(try field.parse_digits(10))
}
