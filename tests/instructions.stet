// One line of generated code, such as `%3 = add %1, %2`.

// In a form, `R` stands for the line's result, and `U` for a use of an earlier one. `values` has a
// number for each of those, in order.
pub data Instruction { form: Text, values: List<Int> }

// `used_at` is given the index of each `U` in the form.
pub fn Instruction.new(form: Str, defined: Int, used_at: fn(Int) -> Int) -> Instruction {
  var values = List<Int>()
  for i, char in form.char_list() {
    if char == 'R' { values.push(defined) }
    if char == 'U' { values.push(used_at(i)) }
  }

  Instruction { form, values }
}

pub fn has_result(form: Str) -> Bool { form.contains("R") }

pub fn Instruction.spelled(self) -> Text {
  var text = "", rest = @values[..]
  for char in @form.chars {
    if char is 'R' | 'U' {
      text.add("%{rest[0]}")
      rest = rest[1..]
    } else {
      text.push_char(char)
    }
  }

  text
}

expect Instruction("R = add U, U", 20, index => index).spelled() == "%20 = add %8, %11"
