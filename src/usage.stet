// The figures on a row, and their units.

// An amount is rounded once, to the last digit that's shown. So a total is exactly the sum of the
// numbers on the screen.
pub type Tenths = Int where it >= 0

// Of a second of processor time, which is as finely as /proc counts it.
pub type Hundredths = Int where it >= 0

pub data Usage {
  cpu: Tenths = 0,     // of a percent of one processor
  memory: Tenths = 0,  // of a MiB
}

pub type Measure = cpu | memory | time

// In the units of one of the measures.
pub type Amount = Int where it >= 0

const mebibyte = 1 << 20

// Returns the share of one processor that it takes to use this much of its time.
pub fn cpu_share(used: Duration, elapsed: Duration) -> Tenths {
  // Some kernels let a process's count of time slip back a little.
  if used <= 0s or elapsed < 1ms { return 0 }
  (used.ms() * 1000 + elapsed.ms() / 2) / elapsed.ms()
}

test cpu_share {
  1s, 1s     => 1000
  3500ms, 1s => 3500
  20ms, 3s   => 7
  -10ms, 1s  => 0
  10ms, 0s   => 0
}

pub fn in_mebibytes(bytes: Size) -> Tenths { (bytes * 10 + mebibyte / 2) / mebibyte }

test in_mebibytes {
  0       => 0
  52_428  => 0
  52_429  => 1
  1 << 30 => 10240
}

pub fn format_tenths(amount: Tenths) -> Text { "{(amount / 10).with_commas()}.{amount % 10}" }

test format_tenths {
  0     => "0.0"
  7     => "0.7"
  12345 => "1,234.5"
}

pub fn format_seconds(time: Hundredths) -> Text {
  "{(time / 100).with_commas()}.{(time % 100).zero_pad(2)}"
}

test format_seconds {
  0      => "0.00"
  7      => "0.07"
  123456 => "1,234.56"
}
