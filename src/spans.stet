// Finds the ranges of numbered names that all took one step.

import ./numbered { Number, Step }
import ./token { Token }

// A numbered name, with its scope if it's a local.
pub data Place { scope: Int?, stem: Text, number: Number }

pub fn place_of(name: Token) -> Place? {
  claim if result is some(place) {
    name.is_name()
      and name.scope() == place.scope
      and name.spelling() == "{place.stem}{place.number}"
  }

  if not name.is_name() { return none }
  parts = try numbered.parse(name.spelling())
  Place { scope: name.scope(), stem: parts.stem, number: parts.number }
}

// The names with this scope and stem, from `lowest` to `highest`, and the step that they took.
pub data Span { scope: Int?, stem: Text, lowest: Number, highest: Number, step: Step }

pub spec fn Span.covers(self, place: Place) -> Bool {
  place.scope == @scope and place.stem == @stem and @lowest <= place.number <= @highest
}

// Whether each name is inside its span, and every name inside a span has that span and its step.
pub spec fn are_right(spans: Map<Place, Span>, steps: Map<Place, Step?>) -> Bool {
  every place, span in spans {
    span.covers(place) and every other, step in steps {
      if span.covers(other) { step == span.step and spans.get(other) == span }
    }
  }
}

// Gives each name that has a step the widest span around it in which every name has that step. A
// number that no name has doesn't end a span, and a name with another step, or with none, does.
pub fn find(steps: Map<Place, Step?>) -> Map<Place, Span> {
  claim are_right(result, steps)

  places = in_order(steps.keys())
  var spans = Map<Place, Span>(), start = 0
  for end, last in places {
    invariant 0 <= start <= end
    invariant every i in start..min(end + 1, places.size) {
      belong_together(steps, places[start], places[i])
    }

    invariant every i in start..places.size { not spans.has(places[i]) }
    invariant are_right(spans, steps)

    if places.get(end + 1) is some(next) and belong_together(steps, last, next) { continue }

    if steps[last] is some(step) {
      (lowest, highest) = (places[start].number, last.number)
      span = Span { scope: last.scope, stem: last.stem, lowest, highest, step }
      prove every i, place in places { span.covers(place) == (start <= i <= end) }
      spec earlier = spans
      assign(edit spans, places[start..end + 1], span)
      proof one_more_span(earlier, spans, steps, span)
    }

    start = end + 1
  }

  spans
}

fn assign(edit spans: Map<Place, Span>, places: [Place], span: Span) {
  claim every place: Place {
    spans.get(place) == if places.has(place) { span } else { (old spans).get(place) }
  }

  for place in places { spans[place] = span }
}

proof fn one_more_span(
  earlier: Map<Place, Span>,
  spans: Map<Place, Span>,
  steps: Map<Place, Step?>,
  span: Span,
) {
  require are_right(earlier, steps)
  require every place, step in steps {
    if span.covers(place) { step == span.step and not earlier.has(place) }
  }

  require every place: Place {
    spans.get(place)
      == if steps.has(place) and span.covers(place) { span } else { earlier.get(place) }
  }

  claim are_right(spans, steps)
}

// A series is the names with one scope and stem. This brings each together, with its numbers
// rising.
fn in_order(places: [Place]) -> List<Place> {
  proved require places.all_distinct(place => place)
  claim every place: Place { result.has(place) == places.has(place) }
  claim every k, last in result {
    every i in 0..k {
      if share_series(result[i], last) {
        result[i].number < last.number and every j in i..k { share_series(result[j], last) }
      }
    }
  }

  places.sorted_by(sort_key)
}

fn sort_key(place: Place) -> (Bool, Int, Str, Int) {
  (place.scope is none, place.scope else 0, place.stem, place.number)
}

fn share_series(one: Place, other: Place) -> Bool {
  one.scope == other.scope and one.stem == other.stem
}

fn belong_together(steps: Map<Place, Step?>, one: Place, other: Place) -> Bool {
  share_series(one, other) and steps.get(one) == steps.get(other)
}
