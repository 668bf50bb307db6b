// Which processes are watched: who joins the tree, and who leaves it.
import ./entry { Entry, Exit, usage_of }
import ./outline {
  has_at_any_depth, has_id, has_no_repeats, has_parents_first, has_same_shape, is_above,
}
import ./reaping { Times, time_in }
import ./sample { ProcessId, Reading, Sample }
import ./tally { Tally }
import ./usage { Usage }

// True if each running child of an entry is an entry too, and so each descendant is.
pub spec fn has_every_child(entries: [Entry], latest: Sample) -> Bool {
  every id: ProcessId {
    if latest.parent_by_id(id) is some(parent) and has_id(entries, parent) { has_id(entries, id) }
  }
}

pub spec fn is_under_real_parent(entry: Entry, latest: Sample) -> Bool {
  entry.parent is not none and entry.parent == latest.parent_by_id(entry.id())
}

// True if the process was first found missing at least five seconds before this sample.
pub spec fn is_due_to_go(entry: Entry, latest: Sample) -> Bool {
  latest.find(entry.id()) is none
    and entry.status is :exited(exit)
    and latest.time - exit.noticed >= 5s
}

// True if the entry's memory is that of its own reading, to the nearest tenth of a MiB.
spec fn shows_own_memory(entry: Entry) -> Bool {
  -(1 << 19) <= entry.usage.memory * (1 << 20) - entry.reading.resident_bytes * 10 <= 1 << 19
}

// True if `now` is what a sample should make of `was`, apart from its place, CPU figure and time.
pub spec fn is_refreshed(now: Entry, was: Entry, latest: Sample) -> Bool {
  now.is_folded == was.is_folded
    and if latest.find(was.id()) is some(reading) {
      now.status is :running and now.reading == reading and shows_own_memory(now)
    } else {
      now.reading == was.reading
        and if was.status is :exited(_) {
          now.status == was.status and now.usage == was.usage
        } else if latest.unreadable.has(was.id().pid) {
          now.status is :unreadable and now.usage == was.usage
        } else {
          now.status == :exited(Exit { noticed: latest.time, last_usage: was.usage })
            and now.usage == Usage { cpu: 0, memory: 0 }
        }
    }
}

pub spec fn keeps_parent(now: Entry, was: Entry, entries: [Entry]) -> Bool {
  now.parent == was.parent or (was.parent is some(parent) and not has_id(entries, parent))
}

// True if `entry` has nothing but what this sample says of it. Its CPU and time aren't covered.
pub spec fn is_fresh(entry: Entry, latest: Sample) -> Bool {
  entry.status is :running
    and entry.reading == latest.find(entry.id())
    and shows_own_memory(entry)
    and not entry.is_folded
    and entry.command == ""
}

pub spec fn total_time(entries: [Entry]) -> Int { entries.sum(entry => entry.time.total) }

// The entries' time, less what the latest sample found.
pub spec fn earlier_time(entries: [Entry]) -> Int {
  entries.sum(entry => entry.time.total - entry.time.latest)
}

pub proof fn reordering_keeps_time(before: [Entry], after: [Entry]) {
  require has_no_repeats(before) and has_no_repeats(after)
  require every entry in before { has_at_any_depth(after, entry) }
  require every entry in after { has_at_any_depth(before, entry) }
  claim earlier_time(after) == earlier_time(before)

  if before.last() is some(last)
      and after.find_where(entry => entry.id() == last.id()) is some(at) {
    reordering_keeps_time(before[..before.size - 1], after.without(at))
  }
}

pub fn refresh_all(edit entries: List<Entry>, latest: Sample, missed: Times) {
  claim has_same_shape(entries, old entries)
  claim every at, was in old entries {
    is_refreshed(entries[at], was, latest) and entries[at].trend == was.trend
  }

  claim every at, was in old entries {
    entries[at].time.total == was.time.total + entries[at].time.latest
      and (entries[at].is_running() or entries[at].time.latest == 0)
  }

  claim earlier_time(entries) == total_time(old entries)

  for edit entry in entries { entry.refresh(latest, time_in(missed, entry.id())) }
}

pub spec fn differ_only_in_totals(entries: [Entry], before: [Entry]) -> Bool {
  entries.size == before.size and every at, was in before {
    entries[at] == Entry { ..was, time: Tally { ..was.time, total: entries[at].time.total } }
  }
}

// Moves the time of each entry that's about to be removed to its nearest ancestor that isn't.
pub fn pass_time_up(edit entries: List<Entry>, now: Duration) {
  proved require has_no_repeats(entries) and has_parents_first(entries)
  claim has_same_shape(entries, old entries) and differ_only_in_totals(entries, old entries)
  claim earlier_time(entries) == earlier_time(old entries)
  claim every at, was in old entries {
    if was.has_lingered(now) {
      was.parent is none or entries[at].time.total == 0
    } else {
      entries[at].time.total >= was.time.total
    }
  }

  positions = Map.of_pairs(List.filled_by(entries.size, at => (entries[at].id(), at)))
  for at in reverse 0..entries.size {
    invariant differ_only_in_totals(entries, old entries)
    invariant earlier_time(entries) == earlier_time(old entries)
    invariant every other, was in old entries {
      if was.has_lingered(now) {
        other < at or was.parent is none or entries[other].time.total == 0
      } else {
        entries[other].time.total >= was.time.total
      }
    }

    if entries[at].has_lingered(now) and entries[at].parent is some(parent) {
      time = replace(edit entries[at].time.total, 0)
      entries[positions[parent]].time.total += time
    }
  }
}

// The children of an entry that's removed take its place.
pub fn remove_lingered(edit entries: List<Entry>, now: Duration) {
  proved require has_no_repeats(entries) and has_parents_first(entries)
  claim has_no_repeats(entries) and has_parents_first(entries)
  claim every was in old entries { has_id(entries, was.id()) == not was.has_lingered(now) }

  claim every j in 0..entries.size {
    every i in 0..j { is_above(old entries, entries[i].id(), entries[j].id()) }
  }

  claim every kept in entries {
    any was in old entries {
      kept == Entry { ..was, parent: kept.parent } and keeps_parent(kept, was, entries)
    }
  }

  claim earlier_time(entries)
    == earlier_time((old entries).filter(was => not was.has_lingered(now)))

  var parents_of_gone = Map<ProcessId, ProcessId?>()
  for at, listed in replace(edit entries, []) {
    invariant has_no_repeats(entries) and has_parents_first(entries)
    invariant every kept in entries {
      any done in 0..at { (old entries)[done].id() == kept.id() }
    }

    invariant every done in 0..at {
      parents_of_gone.has((old entries)[done].id()) or has_id(entries, (old entries)[done].id())
    }

    invariant every id: ProcessId {
      parents_of_gone.has(id) == any done in 0..at {
        (old entries)[done].id() == id and (old entries)[done].has_lingered(now)
      }
    }

    invariant every kept in entries {
      not kept.has_lingered(now) and any done in 0..at {
        kept == Entry { ..(old entries)[done], parent: kept.parent }
          and (kept.parent == (old entries)[done].parent
            or ((old entries)[done].parent is some(parent) and parents_of_gone.has(parent)))
      }
    }

    invariant earlier_time(entries)
      == earlier_time((old entries)[..at].filter(was => not was.has_lingered(now)))
    invariant every _, heir in parents_of_gone {
      if heir is some(id) { has_id(entries, id) }
    }

    var entry = listed
    if entry.parent is some(parent) and parents_of_gone.has(parent) {
      entry.parent = parents_of_gone[parent]
    }

    if entry.has_lingered(now) {
      parents_of_gone[entry.id()] = entry.parent
    } else {
      entries.push(entry)
    }
  }
}

pub proof fn leavers_take_their_totals(entries: [Entry], now: Duration) {
  require every entry in entries { not entry.has_lingered(now) or entry.time.latest == 0 }

  spec staying = entries.filter(was => not was.has_lingered(now))
  claim earlier_time(staying) <= earlier_time(entries)
  claim earlier_time(staying) == earlier_time(entries)
    or any entry in entries { entry.has_lingered(now) and entry.time.total > 0 }
}

// Adds `chosen`, and then every descendant of the entries that isn't among them yet. Each goes
// below its siblings, where it pushes none of them down.
pub fn admit(
  edit entries: List<Entry>,
  chosen: [ProcessId],
  first: Sample,
  latest: Sample,
  last_sampled: Duration,
  missed: Times,
) {
  proved require has_no_repeats(entries) and has_parents_first(entries)
  proved require every id in chosen { latest.find(id) is not none }
  claim has_no_repeats(entries) and has_parents_first(entries)
  claim (old entries).is_prefix_of(entries)
  claim earlier_time(entries) == earlier_time(old entries)
  claim every id in chosen { has_id(entries, id) }
  claim has_every_child(entries, latest)
  claim every at in old entries.size..entries.size {
    is_fresh(entries[at], latest)
      and entries[at].trend.amounts.is_empty()
      and (chosen.has(entries[at].id()) or is_under_real_parent(entries[at], latest))
  }

  ids = entries.map(entry => entry.id())
  var watched = Set.of(ids)
  newcomers = chosen + latest.descendants(ids + chosen)
  for done, id in newcomers {
    invariant every other: ProcessId {
      watched.has(other) == (has_id(old entries, other) or newcomers[..done].has(other))
    }

    invariant every other: ProcessId { watched.has(other) == has_id(entries, other) }

    if watched.has(id) { continue }
    reading = latest.find(id) else panic("a newcomer comes from this sample")
    parent = latest.parent_of(reading)

    // One that started since the last sample has used all of its time since then. For an older
    // one, the average over its life is all that's known.
    since = min(last_sampled, id.started)
    used = reading.cpu_time + time_in(missed, id)
    entries.push(Entry {
      reading,
      usage: usage_of(reading, used, since),
      time: Tally {}.after(used - used_before(first, reading)),
      parent: if parent is some(known) and watched.has(known) { known } else { none },
    })

    watched.add(id)
  }
}

// Returns how much of this reading's time had been used by the first sample. If that couldn't read
// the process, all of it may have been.
fn used_before(first: Sample, reading: Reading) -> Duration {
  if first.unreadable.has(reading.id.pid) and reading.id.started < first.time {
    return reading.cpu_time
  }

  first.find(reading.id)?.cpu_time else 0s
}
