# Notes

## Open questions
- **Should a true answer win over a shorter false one, where lines are numbered?** It doesn't, since changes are to be counted as before, and the fewest win. If 1,000 numbered lines all have the same operation and one is put first, the true answer has 2,012 changes. Keeping the numbers has about 1,780, nearly all of them breaks, so that's what is shown. Mending it would take counting a changed line number for less when choosing.

## Rules that must always hold
A name is a global or a local. A renaming covers the globals, the scope numbers and each scope's locals.

1. Renaming my first sequence and then applying the edits gives exactly my second, scope numbers included.
2. Two different names are never mapped to one.
3. A spelling that I pinned is never changed, as a global or in any scope, and nor is a fixed token. A pinned local still moves to its scope's partner.
4. If my sequences differ only by a consistent renaming, there are no edits.
5. No change is hidden from me: each one is in the pairs of scopes, the table of renamings or the edits.
6. Where I'm told that a name breaks the pattern, it really does.
7. Where an edit replaces names with as many names, I'm told of each one that breaks the pattern. If any edit starts or ends with two names that break it, I'm told of one of them.
8. The pairs, the table and the edits are all that I need. No pair or row is repeated, each count is right, and each edit lands where it says, and changes the tokens that it starts and ends with.
9. No input makes a comparison panic or run forever.
10. If my sequences differ by a renaming and one stray use, I'm shown at most one change, and it's a break.
11. `apply_edits` gives exactly my second sequence when it's given the renamed first, and fails on anything else.
12. If my sequences differ only by a renaming and one added or removed line, no edit is torn.
13. Renaming never joins two scopes, splits one, or turns a local into a global or back.
14. Each row of the full table is counted in exactly one row of the folded table.
15. A folded row is true as I read it: every kept name from its lowest to its highest took its step, and it covers no pinned name of my first sequence. So rules 3, 5 and 8 hold with the folded table in place of the full one.
16. Pinning a spelling that no name in either sequence has changes nothing in the comparison.

## Other rules
- Of the results that the search finds, the one with the fewest changes wins. Each token that's removed, added or replaced is one, and so is each torn edit, which README.md defines. In a tie, fewer torn edits win, and then fewer renames, whichever use that blames. A local counts as renamed only if its spelling changes.
- A break that crosses scopes costs one change, like any other. So where functions look alike, a shorter answer that splits or joins some wins over one that pairs the right functions and has no breaks.
- A line break is LF or CR LF, even as the two tokens that `tokenize` makes of it. A lone CR isn't one. A token such as `";\n"` ends a line, but doesn't start with a line break.
- One place is enough evidence for a rename, as rule 4 requires of a name that's used once.
- A fixed token never equals a name, even one that's spelled the same. Pinning applies only to names.
- A deleted name whose spelling is reused takes a spelling that fell free, and has no row. If `t2` is deleted and `t3` becomes `t2`, renaming turns the old `t2` into `t3`, and the edits then remove it.
- A scope with no partner keeps its number, unless another scope takes that. Then it gets one that fell free.
- A free scope number is one that no other old scope gets. So a removed function may get the number of an added one, and the two aren't listed as a pair.
- Nothing is renamed to a pinned name, even one that the first sequence doesn't use.
- The report joins tokens as they're spelled, with nothing between them.
- Swapped operands are reported as replaced names, though calling it a move would keep one more token. A moved block is a removal and an addition.
- Two names that line up are always a break if they cross scopes. Otherwise they're one only if the new spelling isn't the one that was found, and one of them is pinned or is kept somewhere else. If an edit replaces names with as many names, they line up in turn.
- A pinned name needn't line up in the middle of an edit. With `%1` pinned, `neg(%1)` to `abs[%2]` is an edit with no break.
- Adjusting an alignment takes time in proportion to its length, and no time grows with the square of the number of scopes.
- A pinned name that's replaced by a name with another spelling is a break. A name that's replaced by a fixed token is only an edit.
- An edit that could sit in several places prefers to start after a token that ends with a line break.
- `tokenize` keeps blanks and line breaks as fixed tokens, so a change of spacing is an edit.
- `starts_scope` sees a byte order mark as part of the first line. A name that spans lines, as it can if a line break is a sigil, is in the scope where it starts.
- In `tokenize`, a combining mark or a zero-width joiner adds to a word but doesn't start one. Any other character that isn't a letter, a digit or an underscore, such as a byte order mark, is a fixed token.
