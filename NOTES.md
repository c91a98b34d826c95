# Notes

## Open questions
- **Should an added line be shown whole, even if that takes one more rename?** Today it isn't. Put `%1 = load z` before `%1 = call puts`, whose result is unused, and the report is `added "load z\n%2 = "`, with no row for `%1`. If a use follows and was left as `%1`, it isn't a break either. Preferring whole lines would show both, but would give up "fewest tokens, then fewest renames" below.

## Rules that must always hold
1. Renaming my first sequence and then applying the edits gives exactly my second.
2. Two different names are never mapped to one.
3. A name that I pinned is never renamed, and nor is a fixed token.
4. If my sequences differ only by a consistent renaming, there are no edits.
5. No change is hidden from me: each one is in the table of renamings or in the edits.
6. Where I'm told that a name breaks the pattern, it really does.
7. Where an edit replaces names with as many names, I'm told of each one that breaks the pattern. If any edit starts or ends with two names that break it, I'm told of one of them.
8. The table and the edits are all that I need. No row is repeated, each count is right, and each edit lands where it says, and changes the tokens that it starts and ends with.
9. No input makes a comparison panic or run forever.
10. If my sequences differ by a renaming and one stray use, I'm shown at most one change, and it's a break.
11. `apply_edits` gives exactly my second sequence when it's given the renamed first, and fails on anything else.

## Other rules
- Of the results that the search finds, the one with the fewest tokens removed, added or replaced wins, and then the one with the fewest renames.
- One place is enough evidence for a rename, as rule 4 requires of a name that's used once.
- A fixed token never equals a name, even one that's spelled the same. Pinning applies only to names.
- A deleted name whose spelling is reused takes a spelling that fell free, and has no row. If `t2` is deleted and `t3` becomes `t2`, renaming turns the old `t2` into `t3`, and the edits then remove it.
- Nothing is renamed to a pinned name, even one that the first sequence doesn't use.
- The report joins tokens as they're spelled, with nothing between them.
- Swapped operands are reported as replaced names, though calling it a move would keep one more token. A moved block is a removal and an addition.
- Two names that line up are a break only if one of them is pinned, or is kept somewhere else. If an edit replaces names with as many names, they line up in turn.
- Adjusting an alignment takes time in proportion to its length.
- A pinned name that's replaced by another name is a break. A name that's replaced by a fixed token is only an edit.
- An edit that could sit in several places prefers to start after a token that ends with a line break.
- `tokenize` keeps blanks and line breaks as fixed tokens, so a change of spacing is an edit.
- In `tokenize`, a combining mark or a zero-width joiner adds to a word but doesn't start one. Any other character that isn't a letter, a digit or an underscore, such as a byte order mark, is a fixed token.
