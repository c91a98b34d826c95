// Shows the tokens between bars, with each name in angle brackets.
fn marked(tokens: [Token]) -> Text {
  tokens
    .map(token => match token {
      :name(name) => "<{name}>"
      :local(name, scope) => "<{name}/{scope}>"
      :fixed(text) => "{text}"
    })
    .join("|")
}

test "the caller says which words are names" {
  expect marked(tokenize("t_1 += f(t2);\n  t3", word => word.starts_with("t"), ""))
    == "<t_1>| |+|=| |f|(|<t2>|)|;|\n|  |<t3>"
}

test "a sigil starts a word, even in the middle of another" {
  expect marked(tokenize("id#12 > 12", word => word.starts_with("#"), "#")) == "id|<#12>| |>| |12"
}

test "any sigil is fixed by itself, and a name once more of a word follows" (drawn: Char) {
  for sigil in [drawn, '%', '§', '💲', 't', '7', '_', ' ', '\n', '\u{301}'] {
    (lone, rest) = (Token.fixed("{sigil}"), if sigil == 'x' { "y" } else { "x" })
    expect tokenize("{rest}{sigil}{sigil}{rest}{sigil}#", _ => true, "#{sigil}")
      == [:name(rest), lone, :name("{sigil}{rest}"), lone, :fixed("#")]
  }
}

test "words may be in any script, and a plan's tree lines aren't part of them" {
  expect marked(tokenize("└─größe\u{a0}नाम", _ => true, "")) == "└|─|<größe>|\u{a0}|<नाम>"
}

test "the tokens spell the whole text" (text: Text, sigils: Text) {
  spellings = tokenize(text, word => word.size % 2 == 0, sigils).map(token => "{token.spelling()}")
  expect spellings.join("") == text and not spellings.has("")
}

test "a byte order mark isn't part of the name that follows it" {
  expect marked(tokenize("\u{feff}t1 = t2", word => word.starts_with("t"), ""))
    == "\u{feff}|<t1>| |=| |<t2>"
}

test "of all characters, only letters, digits and what attaches to them are part of a word" {
  for code in 0..=0x10_ffff {
    char = Char.of(u32(code)) else continue
    category = unicode.category(char).label
    starts = char == '_' or category[0] is 'L' | 'N'
    continues = starts or category[0] == 'M' or code is 0x200c | 0x200d
    expect marked(tokenize("{char}t", _ => true, ""))
      == if starts { "<{char}t>" } else { "{char}|<t>" }
    expect marked(tokenize("t{char}", _ => true, ""))
      == if continues { "<t{char}>" } else { "<t>|{char}" }
  }
}

// Every word is a local, unless it starts with a capital. Only the names are shown.
fn scoped(text: Str, starts_scope: fn(Str) -> Bool, sigils: Str = "") -> Text {
  var tokens = tokenize(text, _ => true, sigils)
  mark_locals(edit tokens, text, name => name[0] is not 'A'..='Z', starts_scope)
  marked(tokens.filter(token => token.is_name()))
}

test "a scope runs from the start of its line, and has that line's number" {
  expect scoped("a\n\nb F:\nc\nd:\ne:", line => line.ends_with(":"))
    == "<a/0>|<b/3>|<F>|<c/3>|<d/5>|<e/6>"
}

test "a line is seen without its LF or CR LF, but with a lone CR" {
  expect scoped("a\r\nb\ra\na\r\r\na\na\r", line => line == "a")
    == "<a/1>|<b/1>|<a/1>|<a/1>|<a/4>|<a/4>"
  expect scoped("a\n\r\nb\n\nc\n", line => line == "") == "<a/0>|<b/2>|<c/4>"
}

test "lines are counted even if a line break is a sigil" {
  expect scoped("a\nb c\nd\ne f", _ => true, "\n") == "<a/1>|<\nb/1>|<c/2>|<\nd/2>|<\ne/3>|<f/4>"
}
