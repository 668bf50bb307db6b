// Runs the program on the /proc of kernel.tests, whose processes end in the middle of samples. No
// time may be counted twice, or from before the first sample.
import random
import tasks
import ./app { App }
import ./helpers { keep_exact_time, page_bytes }
import ./kernel { Habits, Kernel, KernelProc, Linux, chosen, chosen_pid, init }
import ./main { printed_after_screen, sample_now, screen_rows, start }

with main

fn chosen_cost(app: App) -> Int {
  top = app.tree.entries.first_where(entry => entry.id().pid == chosen_pid) else panic("it runs")
  app.tree.costs.find(top.id())?.time else panic("every row has a cost")
}

// The chosen process starts a job, and waits for it.
fn run_a_job(ticks: Int) {
  job = Linux.fork(chosen, 99)
  Linux.work(job, ticks)
  Linux.finish(job)
}

test "a job that ends during the first sample brings none of its earlier life" {
  keep_exact_time()
  Env.arguments = ["{chosen_pid}"]
  with Linux = Kernel.new(0), Fs = KernelProc {} {
    child = Linux.fork(chosen, chosen_pid + each(1, -1))
    Linux.work(child, 300)
    Linux.finish_after(child, calls: each(0..15))
    Stdin.after(7s, "q")
    _ = tasks.all(main.main, () => {
      _ = tasks.sleep(1s)
      top = screen_rows()[0]
      expect (top.pid, top.cpu, top.memory, top.time) == (chosen_pid, "0.0", "1.0", "0.00")
      _ = tasks.sleep(5s)
      run_a_job(20)
    })
  }

  expect printed_after_screen().starts_with("0.20 s")
}

test "a stranger that ends during the first sample hides none of the brief jobs that follow" {
  keep_exact_time()
  with Linux = Kernel.new(0), Fs = KernelProc {} {
    stranger = Linux.fork(init, chosen_pid + 1)
    Linux.work(stranger, 300)
    Linux.finish_after(stranger, calls: each(0..15))
    (watched, _) = tasks.all(
      () => start([chosen_pid], page_bytes),
      () => {
        _ = tasks.sleep(250ms)
        run_a_job(20)
      },
    )

    expect watched.report()[0].starts_with("0.20 s")
  }
}

// Watches a family whose members end at random moments, most of them during samples.
fn expect_no_inflated_time(seed: u32, habits: Habits, starts_calm: Bool) {
  with Linux = Kernel.new(seed), Fs = KernelProc {} {
    for _ in 0..3 + seed % 5 { Linux.grow() }
    if not starts_calm { Linux.start_stirring(habits) }
    Linux.stir()
    _ = tasks.sleep(1s)
    used_before = Linux.time_used()
    var app = App.new(start([chosen_pid], page_bytes))
    Linux.note_program_started()
    for _ in 0..seed % 3 { Linux.grow() }
    sample_now(edit app, page_bytes)

    Linux.start_stirring(habits)
    for second in 0..7 {
      if second == 4 { Linux.settle() }
      _ = tasks.sleep(1s)
      Linux.stir()
      sample_now(edit app, page_bytes)
      expect chosen_cost(app) <= Linux.time_used() - used_before
    }

    // Once things are calm, nothing more is left out.
    cost_before = chosen_cost(app)
    run_a_job(20)
    sample_now(edit app, page_bytes)
    expect chosen_cost(app) == cost_before + 20
  }
}

test "no time is counted twice or from before the first sample, at whatever point a process ends" (
  seed: u32,
) {
  keep_exact_time()
  set_time_limit(120s)
  var rng = random.new(seed)
  starts_calm = each(true, false)
  for _ in 0..20 {
    habits = Habits {
      works: rng.below(3) == 0,
      forks: rng.below(3) == 0,
      denies_reads: rng.below(3) == 0,
    }

    expect_no_inflated_time(u32(rng.below(1 << 32)), habits, starts_calm)
  }
}
