// Finds the ranges of numbered names that all took one step.

import ./numbered { Number, Step }
import ./token { Token }

// Where a numbered name stands among those with its stem, and its scope if it's a local.
pub data Slot { scope: Int?, stem: Text, number: Number }

pub fn slot_of(name: Token) -> Slot? {
  claim if result is some(slot) {
    name.is_name() and name.scope() == slot.scope and name.spelling() == "{slot.stem}{slot.number}"
  }

  if not name.is_name() { return none }
  parts = try numbered.parse(name.spelling())
  Slot { scope: name.scope(), stem: parts.stem, number: parts.number }
}

// The names with this scope and stem, from `lowest` to `highest`, and the step that they took.
pub data Span { scope: Int?, stem: Text, lowest: Number, highest: Number, step: Step }

pub spec fn Span.covers(self, slot: Slot) -> Bool {
  slot.scope == @scope and slot.stem == @stem and @lowest <= slot.number <= @highest
}

// Whether each name is inside its span, and every name inside a span has that span and its step.
pub spec fn are_right(spans: Map<Slot, Span>, steps: Map<Slot, Step?>) -> Bool {
  every slot, span in spans {
    span.covers(slot) and every other, step in steps {
      if span.covers(other) { step == span.step and spans.get(other) == span }
    }
  }
}

// Gives each name that has a step the widest span around it in which every name has that step. A
// number that no name has doesn't end a span, and a name with another step, or with none, does.
pub fn find(steps: Map<Slot, Step?>) -> Map<Slot, Span> {
  claim are_right(result, steps)

  slots = in_order(steps.keys())
  var spans = Map<Slot, Span>(), start = 0
  for end, last in slots {
    invariant 0 <= start <= end
    invariant every i in start..min(end + 1, slots.size) {
      belong_together(steps, slots[start], slots[i])
    }

    invariant every i in start..slots.size { not spans.has(slots[i]) }
    invariant are_right(spans, steps)

    if slots.get(end + 1) is some(next) and belong_together(steps, last, next) { continue }

    if steps[last] is some(step) {
      (lowest, highest) = (slots[start].number, last.number)
      span = Span { scope: last.scope, stem: last.stem, lowest, highest, step }
      prove every i, slot in slots { span.covers(slot) == (start <= i <= end) }
      spec earlier = spans
      assign(edit spans, slots[start..end + 1], span)
      proof one_more_span(earlier, spans, steps, span)
    }

    start = end + 1
  }

  spans
}

fn assign(edit spans: Map<Slot, Span>, slots: [Slot], span: Span) {
  claim every slot: Slot {
    spans.get(slot) == if slots.has(slot) { span } else { (old spans).get(slot) }
  }

  for slot in slots { spans[slot] = span }
}

proof fn one_more_span(
  earlier: Map<Slot, Span>,
  spans: Map<Slot, Span>,
  steps: Map<Slot, Step?>,
  span: Span,
) {
  require are_right(earlier, steps)
  require every slot, step in steps {
    if span.covers(slot) { step == span.step and not earlier.has(slot) }
  }

  require every slot: Slot {
    spans.get(slot) == if steps.has(slot) and span.covers(slot) { span } else { earlier.get(slot) }
  }

  claim are_right(spans, steps)
}

// A series is the names with one scope and stem. This brings each together, with its numbers
// rising.
fn in_order(slots: [Slot]) -> List<Slot> {
  proved require slots.all_distinct(slot => slot)
  claim every slot: Slot { result.has(slot) == slots.has(slot) }
  claim every k, last in result {
    every i in 0..k {
      if share_series(result[i], last) {
        result[i].number < last.number and every j in i..k { share_series(result[j], last) }
      }
    }
  }

  slots.sorted_by(sort_key)
}

fn sort_key(slot: Slot) -> (Bool, Int, Str, Int) {
  (slot.scope is none, slot.scope else 0, slot.stem, slot.number)
}

fn share_series(one: Slot, other: Slot) -> Bool {
  one.scope == other.scope and one.stem == other.stem
}

fn belong_together(steps: Map<Slot, Step?>, one: Slot, other: Slot) -> Bool {
  share_series(one, other) and steps.get(one) == steps.get(other)
}
