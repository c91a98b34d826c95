# Reviews

Bugs 1 to 4 below have been mended. README.md says which inputs can still do badly.

## 2027-01-08, at 7776cdb
I found two bugs, both in which alignment is chosen, and none in folding. Nothing panicked, and every comparison that I applied gave the second sequence.

### What I tried
- **Folding:** 0, nine and 23 digits, leading zeros, other scripts' digits, negative and alternating steps, quotes in stems, the lowest and highest scope numbers, and pinned, unchanged or removed names inside a range.
- **One stray use:** over two million short cases with many ties, pins and scopes. Each had at most one change, and it was a break.
- **Known answers:** about a thousand listings with lines or blocks added, removed, moved, changed or repeated, and real dumps from gcc and rustc. One of 1.7 million tokens took 9 s, and its 25,028 rows folded into 6.
- **Time:** 16 awkward kinds of input, such as shuffled, rewrapped, doubled and unrelated ones, at two sizes of up to about a million tokens. None was quadratic. The slowest took 24 s, for a million unrelated tokens in short lines, where README.md said about fifteen.

### Bugs
Below, a change is a token that's removed or added, and a break counts once. The inputs are made by this Python, and read by `tokenize(text, word => word.starts_with("%"), sigils: "%")`, with nothing pinned.
```python
import random

def body(seed, size):
    r = random.Random(seed)
    return [(r.choice(["add", "mul", "sub", "xor"]), r.randint(1, 5), r.randint(1, 30), "")
            for _ in range(size)]

def listing(*bodies):
    lines = []
    for rows in bodies:
        first = len(lines) + 1
        for n, (op, a, b, flag) in enumerate(rows, first):
            lines.append(f"%{n} = {op} %{max(first, n - a)}, %{max(first, n - b)}{flag}\n")
    return "".join(lines)
```

**1. An added block, with a small change every few lines after it, gives a wrong table for the rest of the file.** Here 100 lines are put before 1,000, and every fifth old line gains ` nsw`.
```python
old = body(1, 1000)
flagged = [(*row[:3], " nsw") if i % 5 == 4 else row for i, row in enumerate(old)]
before, after = listing(old), listing(body(2, 100), flagged)
```
- **Right answer.** Tokens were only added, and every name went up by 100. That's one folded row, 201 edits, 1,500 changes and no breaks. The program finds such an answer for the block with one flag, for the flags alone, and for the flags with a block of 40 lines.
- **What it did.** 2,420 edits, 4,642 changes and 1,722 breaks. Only one of the 685 rows is right, and it says, for example, `renamed "%500" to "%496"`. That buries the real difference, which SPEC.md is there to prevent, and is far from the "up to 20% too long" that README.md gave.
- A block of 50 lines is enough for 708 breaks, and removing the block fails like adding it. With 20,000 old lines there are 72,951 changes for 9,100, and 34,903 breaks.
- **A real dump does it too,** since its line numbers change. Put `statements(1, 1000)` between `int f(int x,int y,int z){` and `return x+y;}` in g.c, and dump it by `gcc -c g.c -fdump-tree-gimple-lineno` (12.2). Do it again with `statements(2, 10)` put first, and write each `_N` as `%N`. All 1,893 temporaries went up by 16, which leaves about 6,360 changes. It gave 18,844, and none of its 1,536 rows has that step. With three added statements, or without `-lineno`, it's right.
  ```python
  def statements(seed, size):
      r = random.Random(seed)
      o = lambda: r.choice("+-*^")
      return "".join(f"  x = ((x {o()} y) {o()} (y {o()} z)) {o()} x;\n" if r.random() < .5
                     else f"  y = (y {o()} z) {o()} x;\n" for _ in range(size))
  ```

**2. Where code repeats, as when it's inlined, three additions can give thousands of edits.** Here there are 50 copies of two bodies. One more of each is put first, and one line is added in the middle and one at the end.
```python
a, b, line = body(6, 100), body(7, 100), [("div", 1, 1, "")]
copies = random.Random(10).choices([a, b], k=50)
before, after = listing(*copies), listing(a, b, *copies[:25], line, *copies[25:], line)
```
- **Right answer.** The three additions, which are 2,222 changes, and no breaks.
- **What it did.** 6,445 edits, 10,761 changes and 4,455 breaks.
- This is rarer: the other 199 seeds that I tried were within 1%. With other sizes and places, 7 of 54 files were over 20% too long, and the worst was 16 times as long.
- A milder case is 3,000 lines of `%N = neg %M`, each using the line before, with `%N = call puts` added after every tenth. That's 300 edits and 2,400 changes. It gave 743 edits, 3,565 changes and 233 breaks.

### For the owner to decide
README.md or NOTES.md allows each of these, but it could mislead a user.
- **A real change can pass for a renaming.** If the words are unpinned names, `a - b` to `b - a` and `x = sin(y)` to `x = cos(y)` have no edits. A caller who only asks whether there are edits would miss them.
- **A pinned name can be replaced with no break.** With `%1` pinned, `neg(%1)` to `abs[%2]` is only an edit.
- **A fold can seem to rename something to a pinned name.** With `%12` pinned, `%1=a\n%2=b\n%3=c\n%4=d %12\n` to `%11=a\n%13=c\n%14=d %12\n` prints `"%1".."%4" to "%11".."%14"`. Only the edits show that `%2` was removed, and didn't become `%12`.
- **Alternating steps never fold.** `t1 t2 t3 t4 t5 t6` to `t11 t22 t13 t24 t15 t26` prints six rows, where the ticket's "fold as much as you can" gives two. That's the open question in NOTES.md.
- **Functions that swap places can read as changed,** even with their names pinned. If `@1` loads `x` and `@2` loads `y`, swapping them gives four replacements and two breaks.
- **An edit can print as no change.** `1 23` to `12 3` prints `replaced "123" with "123"` if the lexer drops blanks. A no-break space, a byte order mark and a right-to-left override are printed unescaped, so they can't be seen.

## 2027-01-08, a second review, at 603f405
I looked where the review above didn't, and found two more bugs, again in which alignment is chosen. Nothing panicked, and every comparison that I applied gave the second sequence.

### What I tried
- **Changing one thing:** swapping the sequences, adding an unused pin and renumbering the scopes, on 300,000 short cases. Also 1,250 pairs of source files from this project's history, with and without every name respelled, which added 4% at most.
- **Known answers:** query plans that gain columns, added and copied functions, up to 1,000 stale uses, moved declarations, LF to CR LF, new indentation, no line breaks, dropped blanks, line numbers, and gcc's SSA and RTL dumps. Only those with numbered lines were over 15% too long.
- **`tokenize`:** 100,000 odd texts, with sigils such as a blank, a line break or a combining mark. The tokens and scopes matched a model in Python, and each entry of the report stayed on one line.
- **Time:** 14 more awkward kinds of input of up to 400,000 tokens, such as one scope split into very many, far-apart scope numbers and 400,000 pins. None was quadratic, and the slowest took 3.5 s.

### Bugs
`body`, `listing` and `statements` are as above, and so are the call of `tokenize` and the way that changes are counted.

**3. If the lines are numbered, one added line loses the renaming.** Here one line is put before 300.
```python
def numbered(text):
    return "".join(f"{n}: {line}\n" for n, line in enumerate(text.splitlines(), 1))

old = body(1, 300)
before, after = numbered(listing(old)), numbered(listing(body(2, 1), old))
```
- **Right answer.** `renamed "%1".."%300" to "%2".."%301"`, the added line and the replaced line numbers, which is at most 614 changes and no breaks. One line that renumbers every temporary is the very case in SPEC.md. The program finds such an answer for 240 lines, and for these 300 if the second file's line numbers are spelled `n1`, `n2` and so on.
- **What it did.** 750 edits, 987 changes and 525 breaks. The table has 13 rows, of which 5 are right, and says, for example, `renamed "%178" to "%184"`. It shows changes that nobody made, such as `replaced "mul" with "add"`.
- All 50 seeds that I tried fail. So do 245 lines, 10,000 lines (17,553 breaks), removing the line, and making the names locals. Unlike bug 1, it needs no added block. A user can get around it by making the line numbers names.
- **A real dump does it too,** since gcc numbers its RTL instructions. Put `statements(1, 100)` between the lines `int f(int x,int y,int z){` and `return x+y;}` in g.c, and run `gcc -c g.c -fdump-rtl-expand-slim=stdout` (12.2). Do it again with the line `y = (y + z) * x;` put first, and write each register `rN` as `%N`. The registers went up by 1 or by 5, which leaves 1,369 changes and no breaks. It gave 7,055 changes and 208 breaks, and 173 of its 404 rows are right.

**4. Pinning a name that's in neither sequence can turn three edits into thousands.** This is bug 2's input, with `random.Random(19)` in place of `random.Random(10)`.
- **Right answer.** The three additions and no breaks, which it gives with nothing pinned. Pinning `%in` rules out none of that answer, since neither sequence has `%in`. A caller with one list of pins for all files will often have such a pin.
- **What it did.** With `pinned: ["%in"]`, 4,592 edits, 8,377 changes and 3,223 breaks. With `["%in", "%out"]` it's right again.
- For 29 of the seeds from 0 to 199, the answer is right or several times too long depending on whether none, one, two or all of `%in`, `%out` and `%sp` are pinned.
- So bug 2 is less rare than it seemed, and one seed won't show that it's mended. With nothing pinned, the seeds 33, 83, 130, 154, 156, 159, 169 and 171 fail too, and two unused pins make seed 10 pass.

### For the owner to decide
README.md or NOTES.md allows each of these, but it could mislead a user.
- **A pin that `tokenize` splits does nothing, with no warning.** With `@` as a sigil, and both `@sin.f32` and `@cos.f32` pinned, `%1 = call @sin.f32(%0)\n` to `%1 = call @cos.f32(%0)\n` gives `renamed "@sin" to "@cos"` and no edits.
- **`tokenize` finds names inside strings.** `call printf("%d", %1)\n` to `call printf("%s", %1)\n` gives `renamed "%d" to "%s"` and no edits.
- **`new_name` can lead from a deleted name to an unrelated one.** Take `%1 = load x\n%2 = neg (y, y)\n%3 = abs z\nprint %3, %3, %1\n` to `%1 = load x\n%2 = abs z\nprint %2, %2, %1\n%3 = call puts\n`. The report rightly removes `%2`, but `new_name("%2")` is `%3`, the added call. A caller who moves notes or breakpoints by it would put them on the wrong line.
