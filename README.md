# Which Ram to Borrow

Reads neighboring families' parentage notes, works out the kinship of every ram with every ewe, and
recommends a ram for each breeding group. It also shows the shared ancestors behind poor pairings,
and says where the records are too thin to judge.

    stet build -o tmp/which-ram
    tmp/which-ram plan demo/*.csv                 # the plan, for a limit of 6.25%
    tmp/which-ram plan demo/*.csv --limit 3.125   # a stricter limit, in percent
    tmp/which-ram plan demo/*.csv --split         # split groups, if that serves more ewes
    tmp/which-ram why Chono Tsetseg demo/*.csv    # one pair's shared ancestors
    tmp/which-ram shares Tsetseg demo/*.csv       # what she inherits from each ancestor
    tmp/which-ram kinship demo/*.csv              # every ram with every ewe, as CSV

The first plan begins:

    Rams for a kinship limit of 6.25%, on the known records

    Group        Ewes  Ram     From  Average  Highest  Records
    Bat/river       4  Salkhi  Tuya       0%       0%  enough
    Bat/hill        2  Zochin  Tuya       0%       0%  too thin for the ram
    Dorj/spring     3  Chono   Bat   1.0417%   3.125%  too thin for 1 ewe
    Tuya/ridge      3  Chono   Bat        0%       0%  enough

The exit code is 1 if any ewe in a group is left without a ram, and 2 if the notes or options are
refused or the output can't be written.

## The notes
Each file is UTF-8 CSV with these seven columns. Other columns are ignored.

    name,sex,sire,dam,flock,group,max_ewes
    Chono,ram,Khar,Khaliun,Bat,,6
    Oyu,ewe,Baatar,?,Dorj,spring,

- An animal has one row in all of the files, so names must differ between flocks too.
- Names match whatever their case, and despite doubled, no-break or zero-width spaces.
- Leave a forgotten parent blank, or write `?`.
- Even the oldest ancestors need rows to count as known. Leave their parents blank.
- A misspelling can still hide kinship, since `Ih Khar` is taken for another animal than `Ikh Khar`.
  The plan lists the parents who have no row, so check their spellings. One who is farther back than
  the generations asked for leaves the records "enough".
- Give `group` to each ewe who is to be bred, and `max_ewes` to each ram who is on offer.

## The plan
A pair's kinship is how inbred their lamb would be: 25% for a sire and his daughter, 12.5% for
half-siblings and 6.25% for first cousins. A ram can only take a group if he is within the limit for
every ewe in it. The best plan serves the most ewes, and then has the lowest total kinship. Ties go
to rams with full records, and then to a flock's own rams. With more than a dozen or so groups there
may be too many plans to try, and the report then says that its plan is only the best that it found.
Such a plan may leave out a group that a better one would serve.

A pairing is too thin to judge if either animal has a gap: a parent or grandparent who is forgotten
or has no row. `--generations 3` asks for great-grandparents too. `--all` prints long lists in full.

## Splitting groups
One daughter in a group rules a ram out for all of it. With `--split`, each ewe gets her own ram, or
none. A *pen* is the ewes of one group who get the same ram, and those who get none are a pen too.
At a limit of 3%, Dorj/spring goes without unless groups are split:

    tmp/which-ram plan demo/*.csv --limit 3 --split

That plan begins:

    Rams for a kinship limit of 3%, on the known records

    Group        Ewes  Ram     From  Average  Highest  Records
    Bat/river       4  Salkhi  Tuya       0%       0%  enough
    Bat/hill        1  Burged  Dorj       0%       0%  enough
    Bat/hill        1  Zochin  Tuya       0%       0%  too thin for the ram
    Dorj/spring     2  Chono   Bat        0%       0%  too thin for 1 ewe
    Dorj/spring     1  Zochin  Tuya       0%       0%  too thin for the ram
    Tuya/ridge      3  Chono   Bat        0%       0%  enough

    Exchanges
      Bat borrows Salkhi from Tuya for 4 ewes. In all he gets 4 of the 4 allowed.
      Bat borrows Burged from Dorj for 1 ewe. In all he gets 1 of the 6 allowed.
      Bat borrows Zochin from Tuya for 1 ewe. In all he gets 2 of the 2 allowed.
      Dorj borrows Chono from Bat for 2 ewes. In all he gets 5 of the 6 allowed.
      Dorj borrows Zochin from Tuya for 1 ewe. In all he gets 2 of the 2 allowed.
      Tuya borrows Chono from Bat for 3 ewes. In all he gets 5 of the 6 allowed.

    Sorting the split groups
      Bat/hill, with Burged: Tsas
      Bat/hill, with Zochin: Ganga
      Dorj/spring, with Chono: Altan, Oyu
      Dorj/spring, with Zochin: Mongon

The table has a row for each pen. Any ewe who still has no ram is listed under "Ewes without a ram",
with the reason. That list and the one for sorting are never cut short.

The best plan serves the most ewes. Next it has the fewest pens, since each takes herding, and then
the lowest total kinship. Ties go to the fewest pens whose ram has thin records, and then the fewest
whose ram is borrowed. If every group is served without `--split`, the option changes nothing.

The plan always serves as many ewes as any that keeps the promises (see below), and never leaves a
group with two rams where one of them could take both pens. With up to 12 ewes and 4 rams, it's the
very best. Beyond that, the report says if its plan is only the best that it found, and one with
fewer pens may then exist.

## Promised rams
If a loan is already agreed, `--promise FLOCK/GROUP=RAM` gives that whole group that ram:

    tmp/which-ram plan demo/*.csv --promise Bat/hill=Burged

That plan begins:

    Rams for a kinship limit of 6.25%, on the known records

    Group        Ewes  Ram     From  Average  Highest  Records
    Bat/river       4  Salkhi  Tuya       0%       0%  enough
    Bat/hill        2  Burged  Dorj  1.5625%   3.125%  enough
    Dorj/spring     3  Chono   Bat   1.0417%   3.125%  too thin for 1 ewe
    Tuya/ridge      3  Chono   Bat        0%       0%  enough

    Exchanges
      Bat borrows Salkhi from Tuya for 4 ewes. In all he gets 4 of the 4 allowed.
      Bat borrows Burged from Dorj for 2 ewes. In all he gets 2 of the 6 allowed.
      Dorj borrows Chono from Bat for 3 ewes. In all he gets 6 of the 6 allowed.
      Tuya borrows Chono from Bat for 3 ewes. In all he gets 6 of the 6 allowed.

Give the option once for each promise. A ram may be promised to several groups, including his own
flock's. Names match as they do in the notes. The flock's ends at the first `/`, and the ram's starts
after the last `=`.

The other groups get the best plan that's left. A promise stands even if more ewes could be served
without it, and `--split` never splits a promised group.

A promise is refused, with exit code 2 and no plan, if it lacks the `/` or the `=`, names no group or
no ram on offer, or gives a group a second ram. It's also refused if the ram is over the limit for any
of the group's ewes, or if his promises add up to more ewes than he is allowed.

## Speed
On four cores, for made-up notes from test/valley.py:

| Notes | `plan` | `kinship` |
|-|-|-|
| 11,000 animals, with 42 rams and 1,800 ewes to breed | about 27 ms, 7 MB | 3 ms, 6 MB |
| 275,000 animals, with 600 rams and 24,000 ewes | about 120 ms, 52 MB | 70 ms, 61 MB |

With T for the shares and W for a weight on each ancestor, the kinships are T × W × Tᵀ. That product
is worked out for 16 rams at a time. An animal's row of T is half of each parent's, so its row of the
product comes from theirs, and T is never held whole.

The search replans a few groups at a time, in thousands of rounds on all cores. It skips a round if
a bound shows that it can't help. That bound needs a season of up to 128 groups with rams enough for
them, so a valley that's short of rams takes about 170 ms.

If groups have to be split, `--split` takes about a second for 600 ewes and 12 rams, and about three
for 24,000 ewes and 600 rams. Nearly all of that goes to looking for fewer pens and lower kinship.

## What's proved, checked and tested
The proofs about the plan start from the herd as it was read, and from the kinships that the SIMD
product gives. Those two are only tested, apart from what's said here. A proof of an answer doesn't
rule out a panic or a hang, unless it says so. The proofs take it that the code which their claims
call, such as `unicode.name_key`, returns.

**Proved of a plan of whole groups** (`advise` in src/report.stet, with its terms in src/rules.stet):
- Every ewe in a group is within the limit for the group's ram.
- No ram gets more ewes than he is allowed, counting all of his groups.
- Each promised group has its promised ram. Finding the group and the ram that a promise's text
  names is only tested.
- A group only goes without if each ram lacks room for it, or is over the limit for one of its ewes.
- The report's table has each group's name and size, and the ram that this plan gives it. Its
  Records column says "enough" just when neither he nor any of its ewes has a gap in the generations
  asked for. Laying those cells out and printing them is only tested, as are the From, Average and
  Highest cells and the rest of the report.
- Whatever the search proposes becomes such a plan, with no panic. A proposal that keeps the rules
  is left as it is. Any other is mended. That the report then says so is only tested, and so is that
  the search itself finishes, never needs mending and finds a good plan.

**Proved of a split plan** (`advise` in src/split_report.stet, and `SplitPlan` in src/splitting.stet).
These start from a table of each ram's kinship with each ewe. Filling it in is only tested,
and that the promises keep the limit and the allowances by that table is checked on every run.
- No ewe is put to a ram over the limit, and no ram gets more ewes than the notes allow him.
- Every ewe of a promised group has its promised ram.
- No plan that keeps those three rules serves more ewes. Whatever the search proposes is mended until
  all four hold. It's only tested that the mending finishes, and that the search never needs it.
- Every ewe in a group is in just one pen, which has just her group's ewes who get the same ram.
- The table has a row for each pen, with its group, size and ram. Its Records column says "enough"
  just when neither he nor any of the pen's ewes has a gap. The other cells, the rows' order and the
  rest of the report, including the names in the two lists, are only tested.

**Also proved:**
- Once promises' names have been found, the two checks that remain refuse them just if a group has a
  second ram, or a ram is over the limit or his allowance. The messages are only tested.
- A pair's kinship is within a limit if its rounded figure is. While their longest lines add up to
  52 generations or fewer, the reverse holds too. That's for a kinship from 0 to 100%, and it takes
  the sign of a fused multiply-add as exact, which is tested against whole numbers. It's proved of
  the rounding by itself. That the product goes through it, with margin enough, is only tested.
- Each share that `shares` or `why` works out is from 0 to 100%, however deep the pedigree.
- `why` warns of thin records if either animal has a gap. Which gaps it and the plan name, in what
  words and order, is only tested.
- Parent links are refused if they make an animal its own ancestor, by a line of any length. Any
  other links are accepted, with no panic or hang, and a loop that's reported is really there. That
  each link leads to some animal is checked on every run.
- Those links are the ones in the sire and dam cells. A forgotten parent has none, and any other
  leads to an animal of that name. If a row has the name with the same spelling, it leads to that
  row. No two animals have the same spelling, even among the parents who have no row. That those two
  rules also hold for a name in another case or spacing rests on the names' keys and hashes, which
  are only tested. Just the animals in the name column count as having a row.

**Only tested:**
- The SIMD product gives the plain recursive calculation's kinship for each ram and ewe that it's
  asked about. They're equal while the pair's longest lines add up to 52 generations or fewer, and
  within one part in 10^12 in deeper tests.
- Cutting the files into rows and cells and passing all of them on, reading the sexes, flocks, groups
  and allowances from those, and refusing notes for any reason but a loop.
- Respelling names, flocks and groups with spaces that still match changes no command's answer, and a
  blank cell or a forgotten parent stays so with zero-width spaces in it.
- The reason that a group is given for going without is true. It's checked against every plan for
  small flocks.
- The shares' values, the shared ancestors and the table that `kinship` prints.
- Passing the options to the plan, and the exit codes.
- Small plans are compared with every possible plan. The fast search and the fast reader give just
  what the plain ones do, which are kept in src/plain_search.tests and src/plain_notes.tests.
- A split plan's pens, kinship and ties. Small ones are compared with every possible plan. Larger ones
  are checked for two pens that one of their rams could take, and for as few pens as were once found.
- A split report's cells, exchanges, lists and reasons, on drawn notes, and that `--split` changes
  nothing if every group is served. The built program is checked and timed on 24,000 ewes.
- With promises, the other groups get the best plan that's left. Small plans are compared with every
  plan that keeps the promises, and large ones with taking those groups out of the notes by hand.
- From notes to the printed table, on drawn notes with up to three flocks and 70 rams. The built
  program is checked on valleys of up to 115,000 animals, with rams enough and without. It's also
  timed on large notes of odd shapes, and run on a full disk.
