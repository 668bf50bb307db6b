// The rows that a tree shows once its folded branches are combined.
import ./entry { Entry }
import ./usage { Usage }

// A row stands for the entries in `start..end`. That's one entry, or the whole of a folded branch.
pub data Row { start: Size, end: Size, usage: Usage }

// True if `start..end` is an entry and all of its descendants.
spec fn is_branch(entries: [Entry], start: Int, end: Int) -> Bool {
  0 <= start < end <= entries.size
    and every at in start + 1..end { entries[at].depth > entries[start].depth }
    and (end == entries.size or entries[end].depth <= entries[start].depth)
}

spec fn is_right(entries: [Entry], row: Row) -> Bool {
  row.start < row.end <= entries.size
    and (if entries[row.start].is_folded {
      is_branch(entries, row.start, row.end)
    } else {
      row.end == row.start + 1
    })
    and row.usage.cpu == entries[row.start..row.end].sum(entry => entry.usage.cpu)
    and row.usage.memory == entries[row.start..row.end].sum(entry => entry.usage.memory)
}

pub fn visible_rows(entries: [Entry]) -> List<Row> {
  // A folded row shows the sum of its branch, and any other row shows its own usage.
  claim every row in result { is_right(entries, row) }

  // Each entry is in exactly one row.
  claim result.is_empty() == entries.is_empty()
  claim result.is_empty() or (result[0].start == 0 and result[result.size - 1].end == entries.size)
  claim every at in 1..result.size { result[at].start == result[at - 1].end }

  // However the tree is folded, no cost is lost or counted twice.
  claim result.sum(row => row.usage.cpu) == entries.sum(entry => entry.usage.cpu)
  claim result.sum(row => row.usage.memory) == entries.sum(entry => entry.usage.memory)

  var rows = List<Row>(), start = 0
  while start < entries.size {
    end = if entries[start].is_folded { branch_end(entries, start) } else { start + 1 }
    rows.push(Row { start, end, usage: total_usage(entries[start..end]) })
    start = end
  }

  rows
}

// Returns the position after the last descendant of the entry at `start`.
pub fn branch_end(entries: [Entry], start: Size) -> Size {
  require start < entries.size
  claim is_branch(entries, start, result)

  var end = start + 1
  while end < entries.size and entries[end].depth > entries[start].depth { end += 1 }
  end
}

pub fn total_usage(entries: [Entry]) -> Usage {
  Usage {
    cpu: entries.sum(entry => entry.usage.cpu),
    memory: entries.sum(entry => entry.usage.memory),
  }
}
