# Notes

## Open questions
- **What happens to a deleted name whose spelling is reused?** If `t2` is deleted and `t3` becomes `t2`, leaving the old `t2` alone would map two names to one. So renaming gives it the spelling that fell free (`t3`), and the edits then remove it. The table doesn't list that move, since the name didn't become anything.
- **May another name be renamed to a pinned one?** No, even if the first sequence doesn't use the pinned name. A temporary that turns into `stdout` is a real change.

## Rules that must always hold
1. Renaming my first sequence and then applying the edits gives exactly my second.
2. Two different names are never mapped to one.
3. A name that I pinned is never renamed, and nor is a fixed token.
4. If my sequences differ only by a consistent renaming, there are no edits.
5. No change is hidden from me: each one is in the table of renamings or in the edits.
6. Where I'm told that a name breaks the pattern, it really does.
7. Where an edit replaces names with as many names, I'm told of each one that breaks the pattern.
8. The table and the edits are all that I need. No row is repeated, each count is right, and each edit changes something and lands where it says.
9. No input makes a comparison panic or run forever.

## Other rules
- Of the results that the search finds, the one with the fewest tokens removed, added or replaced wins, and then the one with the fewest renames.
- One place is enough evidence for a rename, as rule 4 requires of a name that's used once.
- A fixed token never equals a name, even one that's spelled the same. Pinning applies only to names.
- Swapped operands are reported as replaced names, though calling it a move would keep one more token. A moved block is a removal and an addition.
- Two names that line up are a break only if one of them is pinned, or is kept somewhere else. If an edit replaces names with as many names, they line up in turn.
- A pinned name that's replaced by another name is a break. A name that's replaced by a fixed token is only an edit.
- An edit that could sit in several places prefers to start after a token that ends with a line break.
- `apply_edits` checks the tokens that each edit removes, and not the ones around them.
- `tokenize` keeps blanks and line breaks as fixed tokens, so a change of spacing is an edit.
