// Finds the ranges of numbered names that all took one step.

import ./numbered { Number, Step }
import ./token { Token }

// A numbered name, with its scope if it's a local.
pub data Place { scope: Int?, stem: Text, number: Number }

pub fn place_of(name: Token) -> Place? {
  parts = try numbered.parse(name.spelling())
  Place { scope: name.scope(), stem: parts.stem, number: parts.number }
}

// The names with this scope and stem, from `lowest` to `highest`, and the step that they took.
pub data Span { scope: Int?, stem: Text, lowest: Number, highest: Number, step: Step }

// Gives each name that has a step the widest span around it in which every name has that step. A
// number that no name has doesn't end a span, and a name with another step, or with none, does.
pub fn find(steps: Map<Place, Step?>) -> Map<Place, Span> {
  places = steps.keys().sorted_by(sort_key)
  var spans = Map<Place, Span>(), start = 0
  for end, last in places {
    if places.get(end + 1) is some(next) and belong_together(steps, last, next) { continue }

    if steps[last] is some(step) {
      (lowest, highest) = (places[start].number, last.number)
      span = Span { scope: last.scope, stem: last.stem, lowest, highest, step }
      for i in start..end + 1 { spans[places[i]] = span }
    }

    start = end + 1
  }

  spans
}

fn sort_key(place: Place) -> (Bool, Int, Str, Int) {
  (place.scope is none, place.scope else 0, place.stem, place.number)
}

fn belong_together(steps: Map<Place, Step?>, one: Place, other: Place) -> Bool {
  one.scope == other.scope and one.stem == other.stem and steps.get(one) == steps.get(other)
}
