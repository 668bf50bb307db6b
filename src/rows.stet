// The rows that a tree shows once its folded branches are combined, with or without those of exited
// processes.
import ./entry { Entry }
import ./outline { has_no_repeats, has_parents_first, is_outline }
import ./usage { Hundredths, Usage }

// A row stands for the entries in `start..end`. That's one entry, or the whole of a folded branch.
pub data Row { start: Size, end: Size, depth: Size, usage: Usage, time: Hundredths }

// A hidden process folds nothing, or the running ones below it would be in no row.
fn heads_fold(entry: Entry, hides_exited: Bool) -> Bool {
  entry.is_folded and not entry.is_hidden(hides_exited)
}

spec fn acts_folded(entry: Entry, hides_exited: Bool) -> Bool {
  entry.is_folded and (not hides_exited or entry.status is :running | :unreadable)
}

// True if `start..end` is an entry and all of its descendants.
spec fn is_branch(entries: [Entry], start: Int, end: Int) -> Bool {
  0 <= start < end <= entries.size
    and every at in start + 1..end { entries[at].depth > entries[start].depth }
    and (end == entries.size or entries[end].depth <= entries[start].depth)
}

spec fn is_right(entries: [Entry], row: Row, hides_exited: Bool) -> Bool {
  row.start < row.end <= entries.size
    and (if acts_folded(entries[row.start], hides_exited) {
      is_branch(entries, row.start, row.end)
    } else {
      row.end == row.start + 1
    })
    and row.usage.cpu == entries[row.start..row.end].sum(entry => entry.usage.cpu)
    and row.usage.memory == entries[row.start..row.end].sum(entry => entry.usage.memory)
    and row.time == entries[row.start..row.end].sum(entry => entry.time.total)
}

// True if, going by the parents and not the depths, the row has its head's descendants and no
// others.
pub spec fn has_just_descendants(entries: [Entry], row: Row) -> Bool {
  row.start < row.end <= entries.size and every at, entry in entries {
    (row.start < at < row.end)
      == any above in row.start..row.end { entries[above].id() == entry.parent }
  }
}

// True if one of the entry's ancestors heads a fold.
pub spec fn is_in_fold(entries: [Entry], at: Int, hides_exited: Bool) -> Bool {
  decreases at

  entry = entries.get(at) else return false
  parent = entries[..at].find_where(above => above.id() == entry.parent) else return false
  acts_folded(entries[parent], hides_exited) or is_in_fold(entries, parent, hides_exited)
}

pub fn visible_rows(entries: [Entry], hides_exited: Bool) -> List<Row> {
  proved require has_no_repeats(entries) and is_outline(entries)
  proved require every entry in entries {
    if entry.status is :exited(_) { entry.usage.cpu == 0 and entry.usage.memory == 0 }
  }

  claim hides_exited or result == combine_folds(entries, false)

  // A process has a row unless it's in a fold, or it has exited and those are hidden.
  claim every row in result { row.start < row.end <= entries.size }
  claim every at, entry in entries {
    (is_in_fold(entries, at, hides_exited) or (hides_exited and entry.status is :exited(_)))
      != any row in result { row.start == at }
  }

  // Hiding leaves a fold with its whole branch, and its sums.
  claim every row in result {
    if entries[row.start].is_folded or not hides_exited { is_right(entries, row, false) }
  }

  claim every row in result {
    not entries[row.start].is_folded or has_just_descendants(entries, row)
  }

  // Nothing is lost or counted twice, except that a hidden top row takes its time with it.
  claim result.sum(row => row.usage.cpu) == entries.sum(entry => entry.usage.cpu)
  claim result.sum(row => row.usage.memory) == entries.sum(entry => entry.usage.memory)
  claim result.sum(row => row.time) <= entries.sum(entry => entry.time.total)
  claim result.sum(row => row.time) == entries.sum(entry => entry.time.total)
    or (hides_exited and any entry in entries { entry.depth == 0 and entry.status is :exited(_) })

  rows = combine_folds(entries, hides_exited)
  if hides_exited { without_exited(entries, rows) } else { rows }
}

// True if `now` is the same row of a process that hasn't exited. Only its depth may differ, and its
// time may be more if it isn't folded.
spec fn is_kept_as(entries: [Entry], was: Row, now: Row) -> Bool {
  was.start < entries.size
    and entries[was.start].status is not :exited(_)
    and now.start == was.start
    and now.end == was.end
    and now.usage == was.usage
    and if entries[was.start].is_folded { now.time == was.time } else { now.time >= was.time }
}

// True if no top row has exited, and each of the others is below one that isn't folded.
spec fn has_open_tops(entries: [Entry], rows: [Row]) -> Bool {
  (rows.is_empty() or rows[0].depth == 0) and every at, row in rows {
    if row.depth == 0 {
      row.start < entries.size
        and entries[row.start].status is not :exited(_)
        and if entries[row.start].is_folded and at + 1 < rows.size { rows[at + 1].depth == 0 }
    }
  }
}

// Closes the list up as if the exited processes' rows had gone. Their children take their places,
// and their time passes to the nearest ancestor that's left.
fn without_exited(entries: [Entry], rows: [Row]) -> List<Row> {
  proved require every row in rows {
    row.start < entries.size
      and row.depth == entries[row.start].depth
      and if entries[row.start].status is :exited(_) {
        row.usage.cpu == 0 and row.usage.memory == 0
      }
  }

  claim every row in rows {
    entries[row.start].status is :exited(_) or any now in result { now.start == row.start }
  }

  claim every now in result {
    any row in rows { is_kept_as(entries, row, now) }
  }

  claim result.sum(row => row.usage.cpu) == rows.sum(row => row.usage.cpu)
  claim result.sum(row => row.usage.memory) == rows.sum(row => row.usage.memory)
  claim result.sum(row => row.time) <= rows.sum(row => row.time)
  spec has_heirs = has_open_tops(entries, rows)
  claim if has_heirs { result.sum(row => row.time) == rows.sum(row => row.time) }

  // `ancestors` has positions in `kept`, with the nearest last.
  var kept = List<Row>(), ancestors = List<Size>()
  for at, row in rows {
    invariant every above in ancestors {
      above < kept.size and not entries[kept[above].start].is_folded
    }

    invariant every done in rows[..at] {
      entries[done.start].status is :exited(_) or any now in kept { now.start == done.start }
    }

    invariant every now in kept {
      any was in rows { is_kept_as(entries, was, now) }
    }

    invariant kept.sum(now => now.usage.cpu) == rows[..at].sum(was => was.usage.cpu)
    invariant kept.sum(now => now.usage.memory) == rows[..at].sum(was => was.usage.memory)
    invariant kept.sum(now => now.time) <= rows[..at].sum(was => was.time)
    invariant if has_heirs { kept.sum(now => now.time) == rows[..at].sum(was => was.time) }
    invariant if has_heirs and at < rows.size and rows[at].depth > 0 {
      ancestors.size > 0 and entries[kept[ancestors[0]].start].depth == 0
    }

    while ancestors.last() is some(above) and entries[kept[above].start].depth >= row.depth {
      invariant every other in ancestors {
        other < kept.size and not entries[kept[other].start].is_folded
      }

      invariant if has_heirs and row.depth > 0 {
        ancestors.size > 0 and entries[kept[ancestors[0]].start].depth == 0
      }

      _ = ancestors.pop()
    }

    if entries[row.start].status is not :exited(_) {
      kept.push(Row { ..row, depth: ancestors.size })
      if not entries[row.start].is_folded { ancestors.push(kept.size - 1) }
    } else if ancestors.last() is some(above) {
      kept[above].time += row.time
    }
  }

  kept
}

fn combine_folds(entries: [Entry], hides_exited: Bool) -> List<Row> {
  proved require has_no_repeats(entries) and is_outline(entries)

  // A fold holds just its process's descendants, and any other process has a row of its own.
  claim every row in result {
    not heads_fold(entries[row.start], hides_exited) or has_just_descendants(entries, row)
  }

  claim every at in 0..entries.size {
    is_in_fold(entries, at, hides_exited) != any row in result { row.start == at }
  }

  // A folded row shows the sum of its branch, and any other row shows its own usage.
  claim every row in result { is_right(entries, row, hides_exited) }
  claim every row in result { row.depth == entries[row.start].depth }

  // Each entry is in exactly one row.
  claim result.is_empty() == entries.is_empty()
  claim result.is_empty() or (result[0].start == 0 and result[result.size - 1].end == entries.size)
  claim every at in 1..result.size { result[at].start == result[at - 1].end }

  // However the tree is folded, no usage or time is lost or counted twice.
  claim result.sum(row => row.usage.cpu) == entries.sum(entry => entry.usage.cpu)
  claim result.sum(row => row.usage.memory) == entries.sum(entry => entry.usage.memory)
  claim result.sum(row => row.time) == entries.sum(entry => entry.time.total)

  var rows = List<Row>(), start = 0
  while start < entries.size {
    invariant every row in rows {
      row.start < start
        and row.depth == entries[row.start].depth
        and is_right(entries, row, hides_exited)
        and (not heads_fold(entries[row.start], hides_exited) or has_just_descendants(entries, row))
    }

    invariant rows.sum(row => row.usage.cpu) == entries[..start].sum(entry => entry.usage.cpu)
    invariant rows.sum(row => row.usage.memory) == entries[..start].sum(entry => entry.usage.memory)
    invariant rows.sum(row => row.time) == entries[..start].sum(entry => entry.time.total)

    // So far, just the entries inside folds have no row, and no finished fold holds a later one.
    invariant every at in 0..start {
      is_in_fold(entries, at, hides_exited) != any row in rows { row.start == at }
    }

    invariant every at in start..entries.size {
      every above in 0..start {
        if entries[above].id() == entries[at].parent {
          not heads_fold(entries[above], hides_exited)
            and not is_in_fold(entries, above, hides_exited)
        }
      }
    }

    end = if heads_fold(entries[start], hides_exited) {
      branch_end(entries, start)
    } else {
      start + 1
    }

    prove if heads_fold(entries[start], hides_exited) {
      has_just_descendants(entries, Row { start, end, depth: 0, usage: Usage {}, time: 0 })
    } by {
      branch_has_descendants(entries, start, end)
    }

    prove every at in start + 1..end { is_in_fold(entries, at, hides_exited) }
    time = entries[start..end].sum(entry => entry.time.total)
    usage = total_usage(entries[start..end])
    rows.push(Row { start, end, depth: entries[start].depth, usage, time })
    start = end
  }

  rows
}

// Returns the position after the last descendant of the entry at `start`.
pub fn branch_end(entries: [Entry], start: Size) -> Size {
  require start < entries.size
  claim is_branch(entries, start, result)

  var end = start + 1
  while end < entries.size and entries[end].depth > entries[start].depth { end += 1 }
  end
}

fn total_usage(entries: [Entry]) -> Usage {
  Usage {
    cpu: entries.sum(entry => entry.usage.cpu),
    memory: entries.sum(entry => entry.usage.memory),
  }
}

proof fn branch_has_descendants(entries: [Entry], start: Int, end: Int) {
  require has_no_repeats(entries) and is_outline(entries) and is_branch(entries, start, end)
  claim every at, entry in entries {
    (start < at < end) == any above in start..end { entries[above].id() == entry.parent }
  }
}

pub proof fn reordering_keeps_folds(before: [Entry], after: [Entry], hides_exited: Bool) {
  require has_no_repeats(before) and has_parents_first(before)
  require has_no_repeats(after) and has_parents_first(after)
  require every was in before {
    any now in after {
      now.id() == was.id()
        and now.parent == was.parent
        and now.is_folded == was.is_folded
        and now.status == was.status
    }
  }

  claim every i in 0..before.size {
    every j in 0..after.size {
      if before[i].id() == after[j].id() {
        is_in_fold(before, i, hides_exited) == is_in_fold(after, j, hides_exited)
      }
    }
  }
}
