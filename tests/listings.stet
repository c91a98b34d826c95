// Generates listings like README.md's. Unlike those in programs.stet, they have blanks and lines
// with no result, and nothing has to use a line's result.

import random
import renamediff { Token }
import ./cases { Case }
import ./instructions { Instruction, has_result }
import ./texts { listing, scoped_listing }

// These are an `Instruction`'s forms, in which `V` also stands for a variable.
const forms: List<Text> = [
  "R = load V\n",
  "R = call V\n",
  "R = neg U\n",
  "R = add U, U\n",
  "R = mul U, U\n",
  "print U\n",
  "store U, V\n",
]

// `usable` has the numbers of the results that both versions have.
type Numbering { latest: Int = 0, usable: List<Int> = [0] }

// `choices` has a number for each of the form's characters.
fn Numbering.line(edit self, form: Str, choices: [Int]) -> List<Token> {
  instruction =
    Instruction(form, @latest + 1, i => @usable[@usable.size - 1 - choices[i] % @usable.size])
  if has_result(form) { @latest += 1 }

  text = instruction.spelled()
  listing(if form.find('V') is some(i) { text.replace("V", "v{choices[i]}") } else { text })
}

// `extra` of the lines are in only one version. Then up to `stale` of the uses that were renumbered
// get their old numbers back. Also returns how many tokens that removed, added or replaced.
pub fn generate(seed: Int, lines: Size, extra: Size, stale: Size) -> (Case, Int) {
  var rng = random.new(seed), numberings = [Numbering {}, Numbering {}], distance = 0
  var versions = [List<Token>(), List<Token>()], renumbered = List<(Int, Token)>()
  extra_lines = Set.of(rng.sample(List.filled_by(lines, i => i), extra))
  for line in 0..lines {
    form = forms[rng.below(forms.size)]
    choices = List.filled_by(form.size, _ => rng.below(4))
    if extra_lines.has(line) {
      side = rng.below(2)
      added = numberings[side].line(form, choices)
      distance += added.size
      versions[side].extend(added)
      continue
    }

    (first, second) = (numberings[0].line(form, choices), numberings[1].line(form, choices))
    for i in 1..first.size {
      if first[i] != second[i] { renumbered.push((versions[1].size + i, first[i])) }
    }

    versions[0].extend(first)
    versions[1].extend(second)
    if has_result(form) {
      for edit numbering in numberings { numbering.usable.push(numbering.latest) }
    }
  }

  for (index, name) in rng.sample(renumbered, min(stale, renumbered.size)) {
    versions[1][index] = name
    distance += 1
  }

  (Case { before: versions[0], after: versions[1] }, distance)
}

// Each line of the first version is a load. The second has a call before every other one.
pub fn with_many_calls(lines: Size) -> Case {
  var before = "", after = "", calls = 0
  for line in 1..=lines {
    if line % 2 == 1 {
      after.add("%{line + calls} = call puts\n")
      calls += 1
    }

    before.add("%{line} = load v{line}\n")
    after.add("%{line + calls} = load v{line}\n")
  }

  Case { before: listing(before), after: listing(after) }
}

// Each function loads a value and returns it. In the second version, one in every `period` starts
// with a call.
pub fn with_many_functions(count: Size, period: Size) -> Case {
  (plain, changed) = ("%1 = load x\nreturn %1\n", "%1 = call puts\n%2 = load x\nreturn %2\n")
  var before = "", after = ""
  for number in 1..=count {
    before.add("fn f{number}\n{plain}")
    after.add("fn f{number}\n{if number % period == 0 { changed } else { plain }}")
  }

  Case { before: scoped_listing(before), after: scoped_listing(after) }
}
