# Notes

## Open questions
- **Should a tie blame a name's first use or its later one?** If `%1 = call puts\nreturn %1\n` gains `%1 = load z` at its top, the break is at the `return`. If those lines are indented, the added line is whole either way, so fewer renames win: the break is at `%2 = call puts`, and there's no row.
- **What's a line break?** LF, or CR LF, even as the two tokens that `tokenize` makes of it. A lone CR isn't one. A token such as `";\n"` ends a line, but doesn't start with a line break.
- **Should a pinned name line up in the middle of an edit?** With `%1` pinned, `neg(%1)` to `abs[%2]` is an edit with no break, as the search aligns a pinned name like a fixed token. Unpinned, it's a break.

## Rules that must always hold
1. Renaming my first sequence and then applying the edits gives exactly my second.
2. Two different names are never mapped to one.
3. A name that I pinned is never renamed, and nor is a fixed token.
4. If my sequences differ only by a consistent renaming, there are no edits.
5. No change is hidden from me: each one is in the table of renamings or in the edits.
6. Where I'm told that a name breaks the pattern, it really does.
7. Where an edit replaces names with as many names, I'm told of each one that breaks the pattern. If any edit starts or ends with two names that break it, I'm told of one of them.
8. The table and the edits are all that I need. No row is repeated, each count is right, and each edit lands where it says, and changes the tokens that it starts and ends with.
9. No input makes a comparison panic or run forever.
10. If my sequences differ by a renaming and one stray use, I'm shown at most one change, and it's a break.
11. `apply_edits` gives exactly my second sequence when it's given the renamed first, and fails on anything else.
12. If my sequences differ only by a renaming and one added or removed line, no edit is torn.

## Other rules
- Of the results that the search finds, the one with the fewest changes wins. Each token that's removed, added or replaced is one, and so is each torn edit, which README.md defines. In a tie, fewer torn edits win, and then fewer renames.
- One place is enough evidence for a rename, as rule 4 requires of a name that's used once.
- A fixed token never equals a name, even one that's spelled the same. Pinning applies only to names.
- A deleted name whose spelling is reused takes a spelling that fell free, and has no row. If `t2` is deleted and `t3` becomes `t2`, renaming turns the old `t2` into `t3`, and the edits then remove it.
- Nothing is renamed to a pinned name, even one that the first sequence doesn't use.
- The report joins tokens as they're spelled, with nothing between them.
- Swapped operands are reported as replaced names, though calling it a move would keep one more token. A moved block is a removal and an addition.
- Two names that line up are a break only if one of them is pinned, or is kept somewhere else. If an edit replaces names with as many names, they line up in turn.
- Adjusting an alignment takes time in proportion to its length.
- A pinned name that's replaced by another name is a break. A name that's replaced by a fixed token is only an edit.
- An edit that could sit in several places prefers to start after a token that ends with a line break.
- `tokenize` keeps blanks and line breaks as fixed tokens, so a change of spacing is an edit.
- In `tokenize`, a combining mark or a zero-width joiner adds to a word but doesn't start one. Any other character that isn't a letter, a digit or an underscore, such as a byte order mark, is a fixed token.
