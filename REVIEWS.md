# Reviews

## 2027-01-08, at 6494d75 (after `--promise`)
No bug was found.

### What was tried
- About 10,700 drawn pedigrees with up to 300 ewes and 40 rams, against a separate model in exact
  fractions. That covered all four commands, with and without `--split` and promises, and limits
  exactly at a pair's kinship. Small plans were compared with every possible plan, and split ones
  with the most ewes that can be served. For 207 poor pairings, `plan` and `why` agreed.
- About 900 seasons with many ties and up to 129 groups, most with little room to spare. None
  panicked or needed mending.
- 16,000 damaged files, with and without a quoted heading. Also a byte-order mark, Cyrillic names,
  loops, a file given twice, cut short, replaced while in use, linked or piped, and files that end
  around the 1 MB block.
- Malformed promises, a group with `,`, `=` and `/` in its name, and the largest options and allowance.
- A district of 24,000 ewes and 600 rams, from one group in all to one for each ewe, with allowances
  from 1 to 1,000. `--split --limit 0` always took under 4 s.

### For the owner to decide
Each of these was seen. None breaks a written rule, but each could hurt a user. The worst is first.

1. **Ditto marks in a remarks column drop a row with no warning.** In CSV, two lone `"` make one cell
   of all that's between them. Here Bat/river is planned as one ewe and given Khar, with exit code 0,
   though his daughter Suvd runs with it. Should a remark that holds a whole row be refused?

       name,sex,sire,dam,flock,group,max_ewes,remarks
       Khar,ram,,,Bat,,5,healthy
       Oyu,ewe,,,Bat,river,,"
       Suvd,ewe,Khar,,Bat,river,,"

2. **A misspelling beyond the generations asked for can hide twice the limit.** Both of Suvd's
   grandsires are by Ikh Khar, but their rows say `Ih Khar`. `plan` gives her to him at 0%, with
   records "enough", though they're at 12.5%. README.md warns of this, and `plan` lists the spelling.
   `why` says 0% and nothing else. Should it list such spellings too?
3. **Some spaces that can't be seen still hide kinship.** With a narrow no-break space (U+202F, which
   Mongolian script uses) in the sire's name, Ikh Khar is given his daughter at 0%. The pairing is
   marked too thin, but the plan asks for "a row for Ikh Khar", who seems to have one. U+2007, U+2060,
   U+FEFF and U+3000 also give 0%. NOTES.md covers just U+00A0 and U+200B, while README.md says
   "no-break or zero-width spaces". Should these match too?
4. **`-` or `?` in the group column is a group.** As a parent it means a blank. Two ewes marked `-`
   became Bat/- and took the only ram, so Bat/river went without. Should it mean no group?
5. **The advice to a group can overlook the promises.** Khar, the only ram, is allowed 2 ewes and is
   promised to a group of 2. A group of 3 is told "Split it", but `--split` serves none of them. In a
   large season, a group whose only possible ram is filled by a promise is told "Another plan may
   serve it". Should the reasons go by the room that the promises leave?
6. **`--split` can find a plan of whole groups that `plan` misses.** Take unrelated rams allowed 31, 42,
   46, 49, 51, 52, 59 and 72, and groups of 12, 13, 14, 16, 18, 22, 24, 25, 25, 28, 30, 34, 34, 35, 35
   and 37. `plan` leaves the first out, and says that another plan may serve it. `--split` serves them
   all and splits none. Should that line suggest `--split`?
7. **`--all` is costly for a district,** and it's the only way to list every doubtful spelling. On
   `test/valley.py 40 600 40` it prints 1.8 GB, in 14 s and 4 GB of memory. With `--limit 1` that's
   5.5 GB, 39 s and 12 GB. `--limit 0` wasn't tried, in case memory ran out.
8. **Very deep pedigrees slow `plan` sharply.** That district takes 0.3 s with 50 years of records,
   4 s with 60 and 16 s with 100. With 60 years and a group for each ewe, it takes 45 s.
9. **A flock with a `/` can't be promised a ram,** as the ticket's rule implies. The refusal says that
   the notes have no group named "Bat/Dorj/river", though that's its flock and group.

## 2027-01-08, at 83a4b12 (where the review above didn't look)
No bug was found.

### What was tried
- Seasons near or past the limit of the full search, against a separate exact solver: 1,500 with 9 to
  16 groups, and 1,000 with `--split` and 13 to 16 ewes. Just 16 plans weren't the best, and each said
  that it was only the best found. Two of those served fewer ewes, and one had more pens.
- 2.8 million pairs from `kinship --all`, against exact fractions. The pedigrees were inbred, up to 249
  generations deep, and shuffled over three files. All were as NOTES.md says. Of 21,000 figures from
  `shares` on them, 29 were 0.0001% too high, and the rest were right.
- 337 large seasons around the code's own limits, such as 64 rams, 128 groups, allowances of 256 and
  groups of up to 3,000 ewes. With and without `--split`, the Average and Highest cells agreed with
  `kinship`. None panicked, needed mending or took 4 s.
- Seasons built from a known answer. Chains of up to 300 groups, with two rams for each, were all
  served. So were packings with room for 2 more ewes on each ram. With no room to spare and 15 rams or
  more, `plan` always left a group out, and `--split` served them all without a split (gap 6 above).
- Valleys where one group has to be split. The rest of the plan's kinship stayed about as low.
- One to four cores, and valgrind's processor, which lacks AVX-512. The output was the same.
- The district with `--generations` up to 20, with `--split` at limits above 0, and with
  `kinship --all`. None took over about 4 s, though the last prints 11 GB and uses 2.4 GB of memory.
- The line that a refusal names, in 300 files of up to 70,000 rows, with each separator, blank rows and
  cells of two lines. Also lone CRs, UTF-16, files joined by `cat`, `kinship` piped into `plan`, accents
  typed as two characters, ear tags and formulas as names, and odd ways to write the limit.

### For the owner to decide
Each of these was seen, and none breaks a written rule. The worst is first.

10. **A parent with no row is taken for a neighbor's animal of that name, and the records are
    "enough".** Add `Bor,ewe,Khar,Zeerd,Gombo,west,` to the demo, meaning Gombo's own Khar and Zeerd.
    She gets the pedigrees of Bat's Khar and Dorj's Zeerd. `why Salkhi Bor` says 0% with no warning,
    though nothing is known of her real parents. README.md says that names must differ between flocks,
    but only a second row is caught. Should the plan list ewes whose dam is in another flock?
11. **Forgetting a ram's parents makes him the favorite.** In the demo, Bat/hill gets Zochin, whose
    parents are `?`, at 0%. Burged has room and full records, and is at most 3.125%. The row is marked
    too thin, but the exit code is 0. Should a ram known to be within the limit come first?
12. **`kinship` never says that records are thin.** Zochin's column is all 0, just like that of a ram
    who is known to be unrelated.
13. **Letters that look alike hide kinship.** If the ram's row has Cyrillic `Хар` and his daughter's has
    Latin `Xap`, she's given to him at 0%. The pairing is marked too thin, but the plan asks for "a row
    for Xap", as in gap 3. A soft hyphen, U+200C, U+200D, and Mongolian script's U+180B and U+180E also
    give 0%. A Latin `o` in `гол` makes a second group.
14. **Promising a loan that the plan already recommends can reshuffle the rest.** On
    `test/valley.py 6 300 20`, flock1/group34 gets ram9812. With `--promise flock1/group34=ram9812`, 43
    of the other 68 groups get another ram. Reordering the rows changed up to 30. So families who agree
    on loans one at a time may see the plan keep changing. Should README.md warn of that?
15. **"Poor pairings, which the plan avoids" lists pairings that a split plan uses.** In README.md's
    `--split` example, Chono is listed for Dorj/spring, and the table gives him two of its ewes. The
    plan is right, but it seems to contradict itself. Should that heading differ with `--split`?
16. **Most groups get a borrowed ram, and one ram may go to several flocks.** That valley's six flocks
    are told to make 49 loans, with eight rams lent to two flocks each. The district's plan has 801,
    and lends one ram to four flocks. Should a loan count for more than a tie-break?
17. **Other ways to write "forgotten" make half-siblings.** A ram and an ewe whose sires are both `0`,
    `??`, `—` or `үгүй` are at 12.5%, so her group goes without. With `0` for both parents, as pedigree
    programs often write, the refusal is "the dam of Khar is 0, who is a ram elsewhere".
