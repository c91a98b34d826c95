// Lines up two lists whose items can be more or less alike. Trying every pair would take quadratic
// time, so this only tries those in a band around a rough alignment.

import ./link { Link, is_alignment }

// How the best alignment that ends at a pair of items treats those two.
type Move = skip_before | skip_after | link

// `continues_run` says whether, if the two are linked, it's best to link the two before them too.
data Cell { move: Move, continues_run: Bool = false }

// The cells for one item of the first list, and for those of the second from `start` on.
type Row { start: Size, cells: List<Cell> }

// A total is a whole number. As a float it can't overflow, and is much faster than an i128.
pub data Best { links: List<Link>, worth: F64 }

// Returns the alignment that's worth most, of those that stay within `reach` items of `guide`.
// Where the guide leaps over items of `after`, it may do so up to `lead` items sooner or later. A
// link that follows another with no gap is worth its `run_bonus` more.
pub fn best_links<T>(
  before: [T],
  after: [T],
  guide: [Link],
  reach: Int,
  worth: fn(T, T) -> u32,
  run_bonus: fn(T, T) -> u32 = no_bonus,
  lead: Int = 0,
) -> Best {
  // This repeats part of the `proved require`, which never runs. A thorough test damages the lists
  // that band.tests passes, and only a check that runs tells it that no caller passes such a guide.
  require if guide.last() is some(last) { last.before < before.size and last.after < after.size }
  proved require is_alignment(guide, before.size, after.size) and 0 <= reach <= 1 << 60
  proved require 0 <= lead <= reach
  claim is_alignment(result.links, before.size, after.size)

  // `totals[j]` is the most that the rows so far are worth with the first `j` items of `after`.
  // `runs[j]` is the same, if the last of each are linked.
  no_run = -F64.infinity()
  var totals: List<F64> = [0.0], runs = List.filled(after.size + 1, no_run), rows = List<Row>()
  middles = middles_of(guide, before.size, after.size)
  for i, item in before {
    start = max(min(middles[i] - reach, middles[max(i - lead, 0)]), 0)
    end = min(max(middles[i + 1] + reach, middles[min(i + 1 + lead, before.size)]), after.size)
    totals.grow_to(max(start, end) + 1, totals[totals.size - 1])

    var cells = List.filled(max(end - start, 0), Cell { move: :link })
    var diagonal = totals[start], left = diagonal, run = replace(edit runs[start], no_run)
    for j in start..end {
      continued = run + F64(run_bonus(item, after[j]))
      (linked, above) = (larger(diagonal, continued) + F64(worth(item, after[j])), totals[j + 1])
      move: Move = if linked > larger(above, left) {
        :link
      } else if above >= left {
        :skip_before
      } else {
        :skip_after
      }

      cells[j - start] = Cell { move, continues_run: continued > diagonal }
      (diagonal, left) = (above, larger(larger(linked, above), left))
      totals[j + 1] = left
      run = replace(edit runs[j + 1], linked)
    }

    rows.push(Row { start, cells })
  }

  Best { links: trace_back(rows, after.size), worth: totals[totals.size - 1] }
}

pub fn no_bonus<T>(_one: T, _other: T) -> u32 { 0 }

// `max` also looks for a NaN or a negative zero, which no total is. With it, `best_links` can take
// 1.6 times as long.
fn larger(one: F64, other: F64) -> F64 {
  if one > other { one } else { other }
}

// Returns where the guide puts each item of the first list, and its end. It crosses a gap in a
// straight line.
fn middles_of(guide: [Link], before_size: Size, after_size: Size) -> List<Size> {
  proved require is_alignment(guide, before_size, after_size)
  claim result.size == before_size + 1 and every middle in result { middle <= after_size }

  var middles = List<Size>.filled(before_size + 1, after_size), from = Link { before: 0, after: 0 }
  for to in guide + [Link { before: before_size, after: after_size }] {
    for i in from.before..to.before {
      rise = i128(i - from.before) * (to.after - from.after) / (to.before - from.before)
      middles[i] = from.after + Int(rise)
    }

    from = to
  }

  middles
}

fn trace_back(rows: [Row], after_size: Size) -> List<Link> {
  claim is_alignment(result, rows.size, after_size)

  var links = List<Link>(), at = Link { before: rows.size - 1, after: after_size - 1 }
  var is_in_run = false
  while at.before >= 0 and at.after >= 0 {
    invariant link.is_walk(links, rows.size, after_size, -1)
      and every later in links { at.precedes(later) }
    decreases at.before + at.after

    row = rows[at.before]
    outside: Move = if at.after < row.start { :skip_before } else { :skip_after }
    cell = row.cells.get(at.after - row.start) else Cell { move: outside }
    move: Move = if is_in_run { :link } else { cell.move }
    match move {
      :skip_before => at.before -= 1
      :skip_after => at.after -= 1
      :link => {
        links.push(at)
        is_in_run = cell.continues_run
        at = at.plus(-1)
      }
    }
  }

  links.reverse()
  links
}
