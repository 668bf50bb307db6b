// One watched process, and how a sample changes it.
import ./order { Trend }
import ./sample { ProcessId, Reading, Sample }
import ./tally { Tally }
import ./usage { Amount, Measure, Usage, cpu_share, in_mebibytes }

const linger_time = 5s

pub type Status =
  | running
  // Something has its number, but couldn't be read.
  | unreadable
  | exited(Exit)

pub data Exit {
  // The time of the first sample that the process was missing from.
  noticed: Duration,
  // What it used in the last sample in which it was running.
  last_usage: Usage,
}

pub data Entry {
  status: Status = :running,
  // From the last sample in which the process was running.
  reading: Reading,
  // The CPU and memory that it shows, and adds to a total. That's nothing once it has exited. An
  // unreadable process may still be running, so it keeps its last figures.
  usage: Usage,
  time: Tally,
  // Its command line, which tells processes of one name apart.
  command: Text = "",
  // The nearest ancestor that's in the tree. Linux gives an orphan a new parent, but it's still
  // part of the cost of whatever started it, so it stays in that branch.
  parent: ProcessId?,
  depth: Size = 0,
  is_folded: Bool = false,
  // Of its whole branch, in the measure that the tree is sorted by.
  trend: Trend = Trend.new(),
}

pub fn Entry.id(self) -> ProcessId { @reading.id }

pub fn Entry.is_running(self) -> Bool { @status is :running }

// True if it's kept off the screen because it has exited. One that's only in a fold isn't hidden.
pub fn Entry.is_hidden(self, hides_exited: Bool) -> Bool { hides_exited and @status is :exited(_) }

// How the line with its cost names it.
pub fn Entry.title(self) -> Text {
  var title = "{@id().pid} {@reading.name}"
  if @status is :exited(_) { title.add(" (exited)") }
  if not @command.is_empty() { title.add(" {@command}") }
  title
}

pub fn Entry.amount(self, measure: Measure) -> Amount {
  match measure {
    :cpu => @usage.cpu
    :memory => @usage.memory
    :time => @time.total
  }
}

// `missed` is the time that its children used without a sample seeing it, which counts as its own.
pub fn Entry.refresh(edit self, latest: Sample, missed: Duration) {
  // An entry is about one process for good, whoever else gets its number.
  claim @id() == (old self).id()

  reading = latest.find(@id()) else {
    @time.latest = 0
    if @status is :exited(_) { return }
    if latest.unreadable.has(@id().pid) {
      @status = :unreadable
    } else {
      @status = :exited(Exit { noticed: latest.time, last_usage: @usage })
      @usage = Usage {}
    }

    return
  }

  @status = :running
  used = reading.cpu_time - @reading.cpu_time + missed
  @usage = usage_of(reading, used, since: @reading.taken_at)
  @time = @time.after(used)
  @reading = reading
}

pub fn Entry.has_lingered(self, now: Duration) -> Bool {
  @status is :exited(exit) and now - exit.noticed >= linger_time
}

pub fn usage_of(reading: Reading, used: Duration, since: Duration) -> Usage {
  elapsed = reading.taken_at - since
  Usage { cpu: cpu_share(used, elapsed), memory: in_mebibytes(reading.resident_bytes) }
}
