// Checks when the real main takes its samples, and so how long a lead has to last to move a row.
import tasks
import ./helpers { keep_exact_time, stat_line }
import ./main { Listings, Trouble, run_main, screen_rows, while_running }

with main

// Runs main until a q at this time. Returns the time from the start of each sample to the start of
// the next, once the screen is up. That leaves out the one that q takes, which has to be at once.
fn gaps_between_samples(until: Duration, trouble: Trouble? = none) -> List<Duration> {
  keep_exact_time()
  Stdin.after(until, "\rq")  // Enter ends a search, in which q would only be a letter.
  quit_at = Clock.monotonic() + until
  expect run_main(trouble) == 0

  var times = Listings.sample_starts()
  expect times.pop() == quit_at
  List.filled_by(times.size - 2, at => times[at + 2] - times[at + 1])
}

test "samples are a second apart, however long it runs" {
  expect gaps_between_samples(until: 10m) == List.filled(599, 1s)
}

test "samples are a second apart while the user moves, sorts or types a search" {
  keys = each("j k ", "mc", "/editor", "/ed\rnn\x1b")
  for turn in 0..90 { Stdin.after(1s + 310ms * turn, [keys[turn % keys.size]]) }
  expect gaps_between_samples(until: 30s) == List.filled(29, 1s)
}

test "samples are a second apart while the window is resized" {
  for turn in 0..90 {
    Terminal.after(1s + 310ms * turn, 60 + turn, 24)
    Signals.after(1s + 310ms * turn, :winch)
  }

  expect gaps_between_samples(until: 30s) == List.filled(29, 1s)
}

test "the sample after a slow or failed one still waits a whole second" {
  delay = each(0s, 700ms, 3200ms)
  trouble = Trouble { at: 2500ms, delay, is_failing: each(false, true) }
  expect gaps_between_samples(until: 5s + delay, trouble: trouble) == [1s, 1s, 1s + delay, 1s]
}

test "a process that keeps one processor busy shows 100% through a slow sample" {
  while_running(
    () => {
      _ = tasks.sleep(10ms)
      for step in 1..=120 {
        _ = tasks.sleep(50ms)
        Fs.write_file("/proc/10/stat", stat_line(10, "editor", ticks: 5 * step))
        if step > 30 { expect screen_rows()[0].cpu == "100.0" }
      }
    },
    Trouble { at: 5500ms, delay: 700ms },
  )
}

// Has the lower of two idle children use a whole processor for a while, and expects `top` to be the
// upper one afterward. The work starts `offset` after a moment that's halfway between two samples.
fn expect_after_work(offset: Duration, length: Duration, top: Str, trouble: Trouble? = none) {
  Fs.files["/proc/11/stat"] = stat_line(11, "idle", parent: 10)
  Fs.files["/proc/12/stat"] = stat_line(12, "busy", parent: 10)
  while_running(() => {
    _ = tasks.sleep(3s + offset)
    for step in 1..=length / 50ms {
      _ = tasks.sleep(50ms)
      Fs.write_file("/proc/12/stat", stat_line(12, "busy", parent: 10, ticks: 5 * step))
    }

    // Nothing would move it back, since idle rows are tied.
    _ = tasks.sleep(6s)
    expect screen_rows()[1].branch.contains(top)
  }, trouble)
}

test "a spike of two seconds moves nothing, wherever it falls between samples" {
  expect_after_work(100ms * each(0..10) + 10ms, 2s, top: "idle")
}

// The slow sample reads the first 100 ms of the spike, which ends 2.6 s after that sample began.
test "a spike of two seconds moves nothing if it starts during a slow sample" {
  expect_after_work(1100ms, 2s, top: "idle", trouble: Trouble { at: 6500ms, delay: 700ms })
}

test "a lead of four seconds moves a row, wherever it falls between samples" {
  expect_after_work(100ms * each(0..10) + 10ms, 4s, top: "busy")
}
