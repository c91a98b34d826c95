# Notes

## Rules that must always hold
A name is a global or a local. A renaming covers the globals, the scope numbers and each scope's locals.

1. Renaming my first sequence and then applying the edits gives exactly my second, scope numbers included. `apply_edits` fails on anything but the renamed first sequence.
2. Two different names are never mapped to one. Renaming never joins two scopes, splits one, or turns a local into a global or back.
3. A fixed token is never renamed, and nor is a spelling that I pinned, as a global or in any scope. Nothing is renamed to a pinned spelling, even one that my first sequence doesn't use. A pinned local still moves to its scope's partner.
4. Pinning a spelling that no name in either sequence has changes nothing in the comparison.
5. If my sequences differ only by a consistent renaming, there are no edits.
6. If they differ by a renaming and one stray use, I'm shown at most one change, and it's a break.
7. If they differ only by a renaming and one added or removed line, no edit is torn.
8. No change is hidden from me: the pairs of scopes, the table of renamings and the edits are all that I need. No pair or row is repeated, each count is right, and each edit lands where it says, and changes the tokens that it starts and ends with.
9. Where I'm told that a name breaks the pattern, it really does. Where an edit replaces names with as many names, I'm told of each one that breaks it. If any edit starts or ends with two names that break it, I'm told of one of them.
10. The folded table counts each row of the full table in exactly one of its own. A folded row is true as I read it: every kept name from its lowest to its highest took its step, and it covers no pinned name of my first sequence. So it hides no change, and never tells me to rename a pinned name.
11. No input makes a comparison panic or run forever.

## Other rules
Renaming:
- One place is enough evidence for a rename, as rule 5 requires of a name that's used once.
- Where fewer renames break a tie, they do so whichever use that blames. A local counts as renamed only if its spelling changes.
- A fixed token never equals a name, even one that's spelled the same. Pinning applies only to names.
- A deleted name whose spelling is reused takes a spelling that fell free, and has no row. If `t2` is deleted and `t3` becomes `t2`, renaming turns the old `t2` into `t3`, and the edits then remove it.
- A scope with no partner keeps its number, unless another scope takes that. Then it gets one that no other old scope gets. So a removed function may get the number of an added one, and the two aren't listed as a pair.

Edits and breaks:
- Swapped operands are reported as replaced names, though calling it a move would keep one more token. A moved block is a removal and an addition.
- An edit that could sit in several places prefers to start after a token that ends with a line break.
- Two names that line up without crossing scopes are a break if the new spelling isn't the one that renaming gives, and one of them is pinned or is kept somewhere else. Otherwise they're only an edit, and so is a name that's replaced by a fixed token.

Lines and tokens:
- CR LF is one line break, even as the two tokens that `tokenize` makes of it. A lone CR isn't one. A token such as `";\n"` ends a line, but doesn't start with a line break.
- `tokenize` keeps blanks and line breaks as fixed tokens, so a change of spacing is an edit.
- In `tokenize`, a combining mark or a zero-width joiner adds to a word but doesn't start one. Any other character that isn't a letter, a digit or an underscore, such as a byte order mark, is a fixed token.
- `starts_scope` sees a byte order mark as part of the first line. A name that spans lines, as it can if a line break is a sigil, is in the scope where it starts.

Time:
- Adjusting an alignment takes time in proportion to its length, and no time grows with the square of the number of scopes.
