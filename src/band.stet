// Lines up two lists whose items can be more or less alike. Trying every pair would take quadratic
// time, so this only tries those in a band around a rough alignment.

import ./link { Link, is_alignment }

// How the best alignment that ends at a pair of items treats those two.
type Move = skip_before | skip_after | link

// The moves for one item of the first list, and for those of the second from `start` on.
type Row { start: Size, moves: List<Move> }

pub data Best { links: List<Link>, worth: i128 }

// Returns the alignment that's worth most, of those that stay within `reach` items of `guide`.
pub fn best_links<T>(
  before: [T],
  after: [T],
  guide: [Link],
  reach: Int,
  worth: fn(T, T) -> u32,
) -> Best {
  proved require is_alignment(guide, before.size, after.size) and 0 <= reach <= 1 << 60
  claim is_alignment(result.links, before.size, after.size)

  // `totals[j]` is the most that the rows so far are worth with the first `j` items of `after`.
  var totals: List<i128> = [0], rows = List<Row>()
  middles = middles_of(guide, before.size, after.size)
  for i, item in before {
    (start, end) = (max(middles[i] - reach, 0), min(middles[i + 1] + reach, after.size))
    totals.grow_to(max(start, end) + 1, totals[totals.size - 1])

    var moves = List<Move>(), diagonal = totals[start]
    for j in start..end {
      (linked, above, left) = (diagonal + worth(item, after[j]), totals[j + 1], totals[j])
      moves.push(
        if linked > max(above, left) {
          :link
        } else if above >= left {
          :skip_before
        } else {
          :skip_after
        }
      )
      totals[j + 1] = max(linked, max(above, left))
      diagonal = above
    }

    rows.push(Row { start, moves })
  }

  Best { links: trace_back(rows, after.size), worth: totals[totals.size - 1] }
}

// Returns where the guide puts each item of the first list, and its end. It crosses a gap in a
// straight line.
fn middles_of(guide: [Link], before_size: Size, after_size: Size) -> List<Size> {
  proved require is_alignment(guide, before_size, after_size)
  claim result.size == before_size + 1 and every middle in result { middle <= after_size }

  var middles = List<Size>.filled(before_size + 1, after_size), from = Link { before: 0, after: 0 }
  for to in guide + [Link { before: before_size, after: after_size }] {
    for i in from.before..to.before {
      rise = i128(i - from.before) * (to.after - from.after) / (to.before - from.before)
      middles[i] = from.after + Int(rise)
    }

    from = to
  }

  middles
}

fn trace_back(rows: [Row], after_size: Size) -> List<Link> {
  claim is_alignment(result, rows.size, after_size)

  var links = List<Link>(), at = Link { before: rows.size - 1, after: after_size - 1 }
  while at.before >= 0 and at.after >= 0 {
    invariant link.is_walk(links, rows.size, after_size, -1)
      and every later in links { at.precedes(later) }
    decreases at.before + at.after

    row = rows[at.before]
    outside: Move = if at.after < row.start { :skip_before } else { :skip_after }
    match row.moves.get(at.after - row.start) else outside {
      :skip_before => at.before -= 1
      :skip_after => at.after -= 1
      :link => {
        links.push(at)
        at = at.plus(-1)
      }
    }
  }

  links.reverse()
  links
}
