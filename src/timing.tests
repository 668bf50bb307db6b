// Samples processes that work at steady rates, on a machine so busy that a sample can be held up at
// any point. Each figure has to be the true rate all the same.
import system { FakeDisk }
import tasks
import unix { FakeProcess }
import ./helpers { keep_exact_time, page_bytes, stat_line, ticks_since_boot }
import ./procfs
import ./sample { Pid }
import ./tree { Tree }

with Fs, Disk = FakeDisk.new(), Process = FakeProcess.new()

// Each process has used as many processors as its number since the machine booted.
const pids: List<Pid> = [1, 2, 3]

// Each call on files has two moments, just before the kernel answers and just after.
shared type BusyProc { moments_to_stall: Int, stall: Duration }

fn BusyProc.pass_a_moment(edit self) -> Duration {
  @moments_to_stall -= 1
  if @moments_to_stall == 0 { @stall } else { 0s }
}

shared port Load = BusyProc { pass_a_moment }

type LiveProc {}

LiveProc is Fs {
  forward begin, write, list_with_stat, stat_path, prefetch, mkdir, mkdir_above, rename, remove

  fn list(self, at: system.At) -> Fs.list {
    catch_up()
    answer = Fs.list(at)
    catch_up()
    answer
  }

  fn read(self, at: system.At, max_bytes: Int) -> Fs.read {
    catch_up()
    answer = Fs.read(at, max_bytes)
    catch_up()
    answer
  }
}

// Waits out any stall, and brings each process's time up to date.
fn catch_up() {
  _ = tasks.sleep(Load.pass_a_moment())
  ticks = ticks_since_boot()
  for pid in pids {
    Fs.write_file("/proc/{pid}/stat", stat_line(pid, "job", ticks: pid * ticks))
  }
}

test "each figure is the true rate, wherever a sample is held up" {
  keep_exact_time()
  load = BusyProc { moments_to_stall: each(1..=30), stall: each(30ms, 700ms, 20s) }
  with Load = load, Fs = LiveProc {} {
    var tree = Tree.new(pids, procfs.take_sample(page_bytes))
    for _ in 0..3 {
      _ = tasks.sleep(1s)
      tree.update(procfs.take_sample(page_bytes))
      for entry in tree.entries { expect entry.usage.cpu == 1000 * entry.id().pid }
    }
  }
}
