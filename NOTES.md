# Notes

## Rules that must always hold
1. No ewe is put to a ram who is closer kin to her than our limit, on the known records.
2. No ram gets more ewes than he is allowed, counting all of his groups or pens.
3. The kinship that we're shown is what the plain recursive calculation gives, within tolerance.
4. Notes that make an animal its own ancestor are rejected.
5. No group goes without a ram while one who is within the limit has room for it. With `--split`, no
   plan that keeps the limit, the allowances and the promises serves more ewes than the one printed.
6. A pair, a group or a pen is never passed off as one that could be judged if its ram or any of its
   ewes has an ancestor, in the generations asked for, who is forgotten or has no row.
7. Respelling a name with spaces or invisible characters that still match never changes a kinship or
   who gets which ram.
8. With `--split`, every ewe in a group is in just one pen.
9. In any plan that's printed, every ewe of a promised group has the promised ram.
10. In rows that have all their cells, ditto marks never silently lose an animal or swap parents.
11. `why` names every ancestor of the pair who has no row.

## Other rules
These are the ones that neither SPEC.md nor README.md gives.

### Files and rows
- Columns may come in any order, and headings match whatever their case. The separator is a comma, a
  semicolon, a tab or a bar, whichever gives the header all seven columns. Only other columns may share
  a heading.
- For ditto marks, a line break is an LF or a CR. If both quotes around a cell of several lines stand
  alone, it's refused once its whole row has the separators of two rows. The headings are checked too,
  and there two rows' worth is 12.
- Notes are refused for a second row with the same name, a sire who is an ewe or a dam who is a ram,
  a ram with a group, an ewe with `max_ewes`, a breeding animal with no flock, or a control character.
- A ram with a `max_ewes` of 0 isn't on offer. `plan` refuses notes with no group or no ram on offer.

### Names
- Flocks, groups, names on the command line, and the marks `?`, `-` and `unknown` all match as animals'
  names do. U+00AD, U+180B to U+180F, U+200B to U+200D, U+2060 to U+2064 and U+FEFF count as nothing,
  and U+00A0, U+1680, U+2000 to U+200A, U+202F, U+205F and U+3000 count as spaces. Then a run of spaces
  counts as one, or as nothing at either end. A name, flock or group with nothing else is blank, and a
  row with nothing else is skipped.
- An animal is printed as its row spells it. A flock, a group or a parent with no row keeps its first
  spelling.
- A parent with no row is one animal with unknown parents, so his lambs are half-siblings. `n/a` is
  such a name, like any other. If `why` is asked about him, his own row is the gap.
- A group's name belongs to its flock, so two flocks may each have a "river" group.

### Kinship
- Percentages are rounded up to four places. That figure is compared with the limit, and is allowed if
  it's exactly at it. Plans are ranked by it too, so totals and averages may be up to 0.0001% an ewe too
  high, which can give a true tie to a ram with thin records.
- If a pair's longest lines add up to more than 52 generations, a margin for rounding is added, so a
  kinship of exactly 6.25% counts as 6.2501%. Beyond 1,000, no kinship counts as 0.
- `kinship` covers the rams on offer and the ewes in groups, or with `--all`, every animal.

### Plans and promises
- A ram may serve several groups, in several flocks. Distance and timing aren't considered.
- If a bug makes the search propose a plan that breaks a rule, the plan is mended and printed with a
  line that says so.
- Only one fault in the promises is reported. Their form and names are checked first, even if the
  notes have no group or no ram on offer, and then second rams, the limit and the allowances. If
  several promises make the fault together, the message quotes them all.
- The ewes of promised groups don't count towards the 12 for which the best split plan is always found.

### What's printed
- A group that goes without is told why. It's only told that its rams "are needed for other groups" if
  the plan is known to be the best. If it isn't, as when it was mended, the group is told that another
  plan may serve it.
- An ewe who is too close to every ram is told the least related, or the first in the notes if their
  rounded figures tie. Any other ewe who goes without is told that her rams are needed for others.
- A group's pens follow the rams' order in the notes, with `(none)` last, and a pen's ewes are in the
  notes' order.
- A poor pairing is explained by the ewe who is closest to that ram. An ancestor who only reaches the
  pair through one child isn't listed as shared, since that child is.
- `why` lists the ram's gaps and then the ewe's, each by how near the animal that it names is. `plan`
  starts with the gaps that leave the most animals in doubt.
- "Worth asking about" ends with the parents who have no row, and then the ewes whose dam is in another
  flock, in a group or not, in the order of their rows. In `why`, those two lines cover just the pair
  and all of their ancestors, are never cut short, and leave out a row that "The notes lack" asks for.
