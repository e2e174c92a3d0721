// Finds the rows where the teacher's breaks begin a sheet. A break that's inside something that
// has to stay whole waits until that ends.
import ./both_sides { can_end_sheet, splits_whole_on_sheet }
import ./paper { Paper }
import ./wholes { Level, splits_nothing, splits_whole }

// Whether a sheet can begin at the row `at` without splitting anything that has to stay whole.
pub spec fn is_free(rows: [Level], paper: Paper, at: Int) -> Bool {
  opaque

  splits_nothing(rows, paper.room(), at)
    and (not paper.is_two_sided or can_end_sheet(rows, paper.room(), at))
}

// Whether a break comes before an earlier row than `at`, and no sheet could begin since.
spec fn is_waiting_at(rows: [Level], paper: Paper, at: Int) -> Bool {
  any asked in 1..min(at, rows.size) {
    rows[asked].follows_break and (every held in asked..at { not is_free(rows, paper, held) })
  }
}

// Whether this is the first row after some break where a sheet can begin. The top doesn't count.
pub spec fn is_asked_start(rows: [Level], paper: Paper, at: Int) -> Bool {
  0 < at < rows.size
    and is_free(rows, paper, at)
    and (rows[at].follows_break or is_waiting_at(rows, paper, at))
}

pub fn find_asked_starts(rows: [Level], paper: Paper) -> List<Int> {
  claim every at: Int { result.has(at) == is_asked_start(rows, paper, at) }
  claim result.is_sorted()

  var starts = List<Int>(), is_waiting = false
  for at in 1..rows.size {
    invariant every row: Int {
      starts.has(row) == (row < at and is_asked_start(rows, paper, row))
    }

    invariant is_waiting == is_waiting_at(rows, paper, at)

    if rows[at].follows_break { is_waiting = true }
    if is_waiting and not is_held(rows, paper, at) {
      starts.push(at)
      is_waiting = false
    }
  }

  starts
}

// Whether the row at `at` has to stay with the one above it.
fn is_held(rows: [Level], paper: Paper, at: Int) -> Bool {
  proved require 0 < at < rows.size
  claim result == not is_free(rows, paper, at)

  splits_whole(rows, paper.room(), at)
    or (paper.is_two_sided and splits_whole_on_sheet(rows, paper.room(), at))
}
