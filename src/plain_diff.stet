// An ordinary diff, as an alignment.

import diff
import ./link { Link, is_alignment }

// Links the items that a diff keeps. The diff package documents their order but doesn't prove it,
// so it's checked here, and the rest of the search relies on that.
pub fn kept_items<T: Key>(before: [T], after: [T]) -> List<Link> {
  claim is_alignment(result, before.size, after.size)

  var links = List<Link>(), next = Link { before: 0, after: 0 }
  for change in diff.items(before, after) {
    invariant is_alignment(links, next.before, next.after)

    :same(i, j) = change else continue
    if not (next.before <= i < before.size and next.after <= j < after.size) {
      panic("diff.items covers both lists in order")
    }

    links.push(Link { before: i, after: j })
    next = Link { before: i + 1, after: j + 1 }
  }

  links
}
