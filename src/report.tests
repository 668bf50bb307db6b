// Quits the real main, and reads the report that it prints.
import io
import random
import tasks
import ./helpers { keep_exact_time, stat_line }
import ./main { printed_after_screen }

with main

test "q and Ctrl-C print the report, with control characters replaced" {
  run_as_written()
  Fs.files["/proc/10/stat"] = stat_line(10, "edi\ntor")
  Fs.files["/proc/10/cmdline"] = concat(["notes\x1b[2J\0"])
  (key, exit_code) = each(("q", 0), ("\x03", 130))
  Stdin.after(1s, key)
  expect main.main() == exit_code
  expect printed_after_screen() == "0.00 s, peak 1.0 MiB: 10 edi?tor notes?[2J\n"
}

test "the report has the arguments of a process that exited before the first screen" {
  keep_exact_time()
  Fs.files["/proc/10/cmdline"] = concat(["editor\0notes.txt\0"])
  Stdin.after(1m, "q")
  _ = tasks.all(main.main, () => {
    _ = tasks.sleep(250ms)
    Fs.write_file("/proc/10/stat", stat_line(10, "editor", state: "Z"))
  })

  expect printed_after_screen() == "0.00 s, peak 1.0 MiB: 10 editor (exited) notes.txt\n"
}

// A MiB is 256 pages.
fn write_sh(reaped_ticks: Int = 0) {
  Fs.write_file("/proc/10/stat", stat_line(10, "sh", pages: 512, reaped_ticks: reaped_ticks))
}

fn write_child(pid: Int, name: Str, ticks: Int, mib: Int = 1) {
  Fs.write_file("/proc/{pid}/stat", stat_line(pid, name, 10, ticks, pages: 256 * mib))
}

test "the report has the end of a build that finished since the latest sample" {
  keep_exact_time()
  write_sh()
  (key, expected_code) = each(("q", 0), ("\x03", 130))
  Stdin.after(2200ms, key)
  (exit_code, _) = tasks.all(main.main, () => {
    _ = tasks.sleep(1s)
    for pid in 11..=13 { write_child(pid, "job", 90) }
    _ = tasks.sleep(1s)
    for pid in 11..=13 { io.remove_tree("/proc/{pid}") }
    write_sh(reaped_ticks: 480)
  })

  expect exit_code == expected_code
  expect printed_after_screen().lines() == [
    "4.80 s, peak 5.0 MiB: 10 sh",
    "  0.90 s, peak 1.0 MiB: 11 job (exited)",
    "  0.90 s, peak 1.0 MiB: 12 job (exited)",
    "  0.90 s, peak 1.0 MiB: 13 job (exited)",
  ]
}

// Since the latest sample, a has gone on working and b has started.
fn quit_during_a_build(last_sample_fails: Bool) {
  keep_exact_time()
  write_sh()
  write_child(11, "a", 0, mib: 5)
  Stdin.after(2200ms, "q")
  (exit_code, _) = tasks.all(main.main, () => {
    _ = tasks.sleep(1s)
    write_child(11, "a", 100, mib: 5)
    _ = tasks.sleep(1s)
    write_child(11, "a", 150, mib: 5)
    write_child(12, "b", 30, mib: 20)
    Fs.write_file("/proc/12/cmdline", "b\0-x\0")
    if last_sample_fails { Fs.list.answer_next(:failed(:too_many)) }
  })

  expect exit_code == 0
}

test "the last sample counts like any other, and is never drawn" {
  quit_during_a_build(last_sample_fails: false)
  expect printed_after_screen().lines() == [
    "1.80 s, peak 27.0 MiB: 10 sh",
    "  1.50 s, peak 5.0 MiB: 11 a",
    "  0.30 s, peak 20.0 MiB: 12 b -x",
  ]
  expect Stdout.out.utf8_lossy().count("-x") == 1
}

test "if the last sample fails, the report is as of the one before" {
  quit_during_a_build(last_sample_fails: true)
  expect printed_after_screen() == "1.00 s, peak 7.0 MiB: 10 sh\n  1.00 s, peak 5.0 MiB: 11 a\n"
}

test "the report has all the time that was used, whenever and however I quit" (seed: u32) {
  keep_exact_time()
  write_sh()
  var plan = random.new(seed)
  pauses = List.filled_by(1 + plan.below(12), _ => 1ms * (1 + plan.below(600)))

  // A key that's queued while main waits isn't seen until the next sample, so this comes first.
  Stdin.after(1ms * (pauses.sum(pause => pause.ms()) + 1), each("q", "\x03", "/a\x03", " xq"))
  (_, used) = tasks.all(main.main, () => {
    var rng = random.new(seed), jobs = Map<Int, Int>(), reaped = 0

    // A job that gets an earlier one's number has a later start time.
    var starts = Map<Int, Int>()
    for pause in pauses {
      _ = tasks.sleep(pause)
      pid = 11 + rng.below(3)
      jobs.get_or_insert(pid, 0) += rng.below(100)
      started = starts.get(pid) else 0
      Fs.write_file("/proc/{pid}/stat", stat_line(pid, "job", 10, jobs[pid], started: started))
      if rng.below(3) == 0 and jobs.swap_remove(pid) is some(ticks) {
        io.remove_tree("/proc/{pid}")
        starts.increment(pid)
        reaped += ticks
        write_sh(reaped)
      }
    }

    reaped + jobs.values().sum()
  })

  expect printed_after_screen().words().first() == "{used / 100}.{(used % 100).zero_pad(2)}"
}
