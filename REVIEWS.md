# Reviews

## 2027-01-08, at 6494d75 (after `--promise`)
No bug was found.

### What was tried
- About 10,700 drawn pedigrees with up to 300 ewes and 40 rams, against a separate model in exact
  fractions. That covered all four commands, with and without `--split` and promises, and limits
  exactly at a pair's kinship. Small plans were compared with every possible plan, and split ones
  with the most ewes that can be served. For 207 poor pairings, `plan` and `why` agreed.
- About 900 seasons with many ties and up to 129 groups, most with little room to spare. None
  panicked or needed mending.
- 16,000 damaged files, with and without a quoted heading. Also a byte-order mark, Cyrillic names,
  loops, a file given twice, cut short, replaced while in use, linked or piped, and files that end
  around the 1 MB block.
- Malformed promises, a group with `,`, `=` and `/` in its name, and the largest options and allowance.
- A district of 24,000 ewes and 600 rams, from one group in all to one for each ewe, with allowances
  from 1 to 1,000. `--split --limit 0` always took under 4 s.

### For the owner to decide
Each of these was seen. None breaks a written rule, but each could hurt a user. The worst is first.

1. **Ditto marks in a remarks column drop a row with no warning.** In CSV, two lone `"` make one cell
   of all that's between them. Here Bat/river is planned as one ewe and given Khar, with exit code 0,
   though his daughter Suvd runs with it. Should a remark that holds a whole row be refused?

       name,sex,sire,dam,flock,group,max_ewes,remarks
       Khar,ram,,,Bat,,5,healthy
       Oyu,ewe,,,Bat,river,,"
       Suvd,ewe,Khar,,Bat,river,,"

2. **A misspelling beyond the generations asked for can hide twice the limit.** Both of Suvd's
   grandsires are by Ikh Khar, but their rows say `Ih Khar`. `plan` gives her to him at 0%, with
   records "enough", though they're at 12.5%. README.md warns of this, and `plan` lists the spelling.
   `why` says 0% and nothing else. Should it list such spellings too?
3. **Some spaces that can't be seen still hide kinship.** With a narrow no-break space (U+202F, which
   Mongolian script uses) in the sire's name, Ikh Khar is given his daughter at 0%. The pairing is
   marked too thin, but the plan asks for "a row for Ikh Khar", who seems to have one. U+2007, U+2060,
   U+FEFF and U+3000 also give 0%. NOTES.md covers just U+00A0 and U+200B, while README.md says
   "no-break or zero-width spaces". Should these match too?
4. **`-` or `?` in the group column is a group.** As a parent it means a blank. Two ewes marked `-`
   became Bat/- and took the only ram, so Bat/river went without. Should it mean no group?
5. **The advice to a group can overlook the promises.** Khar, the only ram, is allowed 2 ewes and is
   promised to a group of 2. A group of 3 is told "Split it", but `--split` serves none of them. In a
   large season, a group whose only possible ram is filled by a promise is told "Another plan may
   serve it". Should the reasons go by the room that the promises leave?
6. **`--split` can find a plan of whole groups that `plan` misses.** Take unrelated rams allowed 31, 42,
   46, 49, 51, 52, 59 and 72, and groups of 12, 13, 14, 16, 18, 22, 24, 25, 25, 28, 30, 34, 34, 35, 35
   and 37. `plan` leaves the first out, and says that another plan may serve it. `--split` serves them
   all and splits none. Should that line suggest `--split`?
7. **`--all` is costly for a district,** and it's the only way to list every doubtful spelling. On
   `test/valley.py 40 600 40` it prints 1.8 GB, in 14 s and 4 GB of memory. With `--limit 1` that's
   5.5 GB, 39 s and 12 GB. `--limit 0` wasn't tried, in case memory ran out.
8. **Very deep pedigrees slow `plan` sharply.** That district takes 0.3 s with 50 years of records,
   4 s with 60 and 16 s with 100. With 60 years and a group for each ewe, it takes 45 s.
9. **A flock with a `/` can't be promised a ram,** as the ticket's rule implies. The refusal says that
   the notes have no group named "Bat/Dorj/river", though that's its flock and group.
