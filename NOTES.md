# Notes

## Open questions
- Is it right to refuse a little more for ditto marks than the ticket's count does? That count is of
  one cell, so it misses `",","` on one row above `2023,",horned` on the next, which loses an animal.
  Rule 12 forbids that, so such a file is refused too. A real remark could only be caught by this if
  it both starts and ends with a separator or a line break.

## Rules that must always hold
1. No ewe is put to a ram who is closer kin to her than our limit, on the known records.
2. No ram gets more ewes than he is allowed, counting all of his groups or pens.
3. The kinship that we're shown is what the plain recursive calculation gives, within tolerance.
4. Notes that make an animal its own ancestor are rejected.
5. No group goes without a ram while one who is within the limit has room for it.
6. A pairing is never passed off as one that could be judged if either animal has an ancestor, in the
   generations asked for, who is forgotten or has no row.
7. Respelling a name with spaces or invisible characters that still match never changes a kinship or
   who gets which ram.
8. With `--split`, no plan that keeps the limit, the allowances and the promises serves more ewes than
   the one printed.
9. With `--split`, every ewe in a group is in just one pen.
10. A pen's records are called "enough" only if neither its ram nor any of its ewes has a gap.
11. In any plan that's printed, every ewe of a promised group has the promised ram.
12. In rows that have all their cells, ditto marks never silently lose an animal or swap parents.
13. `why` names every ancestor of the pair who has no row.

## Other rules
- A kinship that's exactly at the limit is allowed.
- Percentages are rounded up to four places, and that figure is compared with the limit.
- Plans are ranked by those rounded figures, so totals and averages may be up to 0.0001% an ewe too
  high. That can give a true tie to a ram with thin records.
- If a pair's longest lines add up to more than 52 generations, a margin for rounding is added, so a
  kinship of exactly 6.25% counts as 6.2501%. Beyond 1,000, no kinship counts as 0.
- Names, flocks, groups and headings match whatever their case. Columns may come in any order, and
  may be separated by semicolons, tabs or bars instead. `-` and `unknown` also mean a forgotten parent.
- In names, flocks and groups, U+00AD, U+180B to U+180F, U+200B to U+200D, U+2060 to U+2064 and U+FEFF
  count as nothing, and U+00A0, U+1680, U+2000 to U+200A, U+202F, U+205F and U+3000 count as spaces.
  Then a run of spaces counts as one, or as nothing at either end. That goes for names on the command
  line too. Such a cell with nothing else is blank, a row with nothing else is skipped, and `?`, `-` and
  `unknown` match that way too.
- In `flock`, `group` and `max_ewes`, `-` is a blank. In `flock`, so are `?` and `unknown`. In `group`,
  those two are refused, since she may be running with a ram. All three match as they do for a parent.
- An animal is printed as its row spells it. A flock, a group or a parent with no row keeps its first
  spelling.
- The separator is the one that gives the header all seven columns. Only other columns may share a
  heading.
- A cell with a line break (LF or CR) is refused as the work of ditto marks if it has as many separators
  as lie between the headings. If both of its quotes stand alone, as ditto marks do, it's enough that
  its whole row has the separators of two. That goes for the headings too, where two rows' worth is 12.
- A parent with no row is one animal with unknown parents, so his lambs are half-siblings. `n/a` is
  such a name, like any other. If `why` is asked about him, his own row is the gap.
- "Worth asking about" ends with the ewes, in a group or not, whose flock and whose dam's flock are both
  given and don't match. They're in the order of their rows. That changes nothing else in the plan.
- `why` ends with the plan's lines on spellings and on dams in another flock, for just the pair and all
  of their ancestors. They're never cut short, and leave out a row that "The notes lack" asks for.
- `why` lists the ram's gaps and then the ewe's, each by how near the animal that it names is. `plan`
  starts with the gaps that leave the most animals in doubt.
- Notes are refused for a second row with the same name, a sire who is an ewe or a dam who is a ram,
  a ram with a group, an ewe with `max_ewes`, a breeding animal with no flock, or a control character.
- A ram with a `max_ewes` of 0 isn't on offer. `plan` refuses notes with no group or no ram on offer.
- A group's name belongs to its flock, so two flocks may each have a "river" group.
- A ram with thin records is judged on what's known, and each of his pairings is marked as too thin.
- Without `--split`, `plan` keeps each group whole. One that no single ram can take gets none, and
  the plan says why.
- `--split` changes nothing if every group is served without it.
- A pen is the ewes of one group who get the same ram, or who get none. The best split plan serves the
  most ewes, and then has the fewest pens, the lowest total kinship, the fewest pens whose ram has
  thin records and the fewest whose ram is borrowed. It's always found for up to 12 ewes and 4 rams.
- At any size, a group isn't left with two rams where one of them could take both pens.
- A group's pens follow the rams' order in the notes, with `(none)` last, and a pen's ewes are in the
  notes' order. "Sorting the split groups" and "Ewes without a ram" are never cut short.
- An ewe who is too close to every ram is told the least related, or the first in the notes if their
  rounded figures tie. Any other ewe who goes without is told that her rams are needed for others.
- With `--split`, the poor pairings and thin records are still listed by whole groups.
- A promise's flock ends at its first `/`, and its ram starts after its last `=`. So it can't name a
  flock with a `/` or a ram with a `=`, though a group may have either.
- Only one fault in the promises is reported. Their form and names are checked first, even if the
  notes have no group or no ram on offer, and then second rams, the limit and the allowances. If
  several promises make the fault together, the message quotes them all.
- The groups that aren't promised are planned with the room that the promises leave. Only their ewes
  count towards the 12 for which the best split plan is always found.
- The reasons for going without count a promised ram as on offer, with his whole allowance.
- A ram may serve several groups, in several flocks. Distance and timing aren't considered.
- A group is only told that its rams "are needed for other groups" if the plan is known to be the
  best. If it isn't, as when it was mended, the group is told that another plan may serve it.
- If a bug makes the search propose a plan that breaks a rule, the plan is mended and printed with a
  line that says so. The exit code still only says whether every ewe in a group has a ram.
- `kinship` covers the rams on offer and the ewes in groups, or with `--all`, every animal.
- The ewes' shares needn't be written out. They're multiplied in a parent at a time.
- A poor pairing is explained by the ewe who is closest to that ram. An ancestor who only reaches the
  pair through one child isn't listed as shared, since that child is.
