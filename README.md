# Which Ram to Borrow

Reads neighboring families' parentage notes, works out the kinship of every ram with every ewe, and
recommends a ram for each breeding group. It also shows the shared ancestors behind poor pairings,
and says where the records are too thin to judge.

    stet build -o tmp/which-ram
    tmp/which-ram plan demo/*.csv                 # the plan, for a limit of 6.25%
    tmp/which-ram plan demo/*.csv --limit 3.125   # a stricter limit, in percent
    tmp/which-ram plan demo/*.csv --split         # split groups, if that serves more ewes
    tmp/which-ram why Chono Tsetseg demo/*.csv    # one pair's shared ancestors
    tmp/which-ram shares Tsetseg demo/*.csv       # what she inherits from each ancestor
    tmp/which-ram kinship demo/*.csv              # every ram with every ewe, as CSV

The first plan begins:

    Rams for a kinship limit of 6.25%, on the known records

    Group        Ewes  Ram     From  Average  Highest  Records
    Bat/river       4  Salkhi  Tuya       0%       0%  enough
    Bat/hill        2  Zochin  Tuya       0%       0%  too thin for the ram
    Dorj/spring     3  Chono   Bat   1.0417%   3.125%  too thin for 1 ewe
    Tuya/ridge      3  Chono   Bat        0%       0%  enough

The exit code is 1 if any ewe in a group is left without a ram, and 2 if the notes or options are
refused or the output can't be written.

## The notes
Each file is UTF-8 CSV with these seven columns. Other columns are ignored.

    name,sex,sire,dam,flock,group,max_ewes
    Chono,ram,Khar,Khaliun,Bat,,6
    Oyu,ewe,Baatar,?,Dorj,spring,

- An animal has one row in all of the files, so names must differ between flocks too.
- Names match whatever their case, and despite doubled, no-break, wide or narrow spaces, and characters
  such as zero-width spaces and soft hyphens. NOTES.md lists them. But Latin and Cyrillic letters that
  look alike differ, so `Xap` isn't `Хар`.
- Leave a forgotten parent or flock blank, or write `?`, `-` or `unknown`. `0` is a name.
- Even the oldest ancestors need rows to count as known. Leave their parents blank.
- A misspelling can still hide kinship, since `Ih Khar` is taken for another animal than `Ikh Khar`.
  The plan lists the parents who have no row, so check their spellings. One who is farther back than
  the generations asked for leaves the records "enough". `why` names all of those behind its pair.
- A parent with no row is taken for any neighbor's animal of the same name, and gets that pedigree.
  The notes can't settle that, so `plan` and `why` list the ewes whose dam is in another flock. That
  changes no kinship, plan or Records cell. The list misses a ram's dam, any sire, a namesake in the
  same flock, and an ewe or dam whose flock isn't given. It also has any ewe who simply changed flocks.
- Give `group` to each ewe who is to be bred, and `max_ewes` to each ram who is on offer. For the
  others, leave those blank or write `-`. A group of `?` or `unknown` is refused, since she may be
  running with a ram.
- Don't write ditto marks (`"`), since CSV makes one cell of all that's between two of them. A file is
  refused if a cell has a line break and at least as many separators as lie between the headings, or
  if lone marks spread that many over several cells. Other remarks of several lines are read. So a real
  remark with that many separators is refused too, and a row that lacks some of its cells can still be
  lost. A ditto that a spreadsheet saved is just the text `"`, and never means "as above".

## The plan
A pair's kinship is how inbred their lamb would be: 25% for a sire and his daughter, 12.5% for
half-siblings and 6.25% for first cousins. A ram can only take a group if he is within the limit for
every ewe in it. The best plan serves the most ewes, and then has the lowest total kinship. Ties go
to rams with full records, and then to a flock's own rams. With more than a dozen or so groups there
may be too many plans to try, and the report then says that its plan is only the best that it found.
Such a plan may leave out a group that a better one would serve.

A pairing is too thin to judge if either animal has a gap: a parent or grandparent who is forgotten
or has no row. `--generations 3` asks for great-grandparents too. `--all` prints long lists in full.
A ram with forgotten parents looks unrelated, so he may be preferred to one whose kinship is known.
The plan marks him as too thin to judge, but `kinship` doesn't.

## Splitting groups
One daughter in a group rules a ram out for all of it. With `--split`, each ewe gets her own ram, or
none. A *pen* is the ewes of one group who get the same ram, and those who get none are a pen too.
At a limit of 3%, Dorj/spring goes without unless groups are split:

    tmp/which-ram plan demo/*.csv --limit 3 --split

That plan begins:

    Rams for a kinship limit of 3%, on the known records

    Group        Ewes  Ram     From  Average  Highest  Records
    Bat/river       4  Salkhi  Tuya       0%       0%  enough
    Bat/hill        1  Burged  Dorj       0%       0%  enough
    Bat/hill        1  Zochin  Tuya       0%       0%  too thin for the ram
    Dorj/spring     2  Chono   Bat        0%       0%  too thin for 1 ewe
    Dorj/spring     1  Zochin  Tuya       0%       0%  too thin for the ram
    Tuya/ridge      3  Chono   Bat        0%       0%  enough

    Exchanges
      Bat borrows Salkhi from Tuya for 4 ewes. In all he gets 4 of the 4 allowed.
      Bat borrows Burged from Dorj for 1 ewe. In all he gets 1 of the 6 allowed.
      Bat borrows Zochin from Tuya for 1 ewe. In all he gets 2 of the 2 allowed.
      Dorj borrows Chono from Bat for 2 ewes. In all he gets 5 of the 6 allowed.
      Dorj borrows Zochin from Tuya for 1 ewe. In all he gets 2 of the 2 allowed.
      Tuya borrows Chono from Bat for 3 ewes. In all he gets 5 of the 6 allowed.

    Sorting the split groups
      Bat/hill, with Burged: Tsas
      Bat/hill, with Zochin: Ganga
      Dorj/spring, with Chono: Altan, Oyu
      Dorj/spring, with Zochin: Mongon

The table has a row for each pen. Any ewe who still has no ram is listed under "Ewes without a ram",
with the reason. That list and the one for sorting are never cut short.

The best plan serves the most ewes. Next it has the fewest pens, since each takes herding, and then
the lowest total kinship. Ties go to the fewest pens whose ram has thin records, and then the fewest
whose ram is borrowed. If every group is served without `--split`, the option changes nothing.

The plan always serves as many ewes as any that keeps the promises (see below), and never leaves a
group with two rams where one of them could take both pens. With up to 12 ewes and 4 rams, it's the
very best. Beyond that, the report says if its plan is only the best that it found, and one with
fewer pens may then exist.

## Promised rams
If a loan is already agreed, `--promise FLOCK/GROUP=RAM` gives that whole group that ram:

    tmp/which-ram plan demo/*.csv --promise Bat/hill=Burged

That plan begins:

    Rams for a kinship limit of 6.25%, on the known records

    Group        Ewes  Ram     From  Average  Highest  Records
    Bat/river       4  Salkhi  Tuya       0%       0%  enough
    Bat/hill        2  Burged  Dorj  1.5625%   3.125%  enough
    Dorj/spring     3  Chono   Bat   1.0417%   3.125%  too thin for 1 ewe
    Tuya/ridge      3  Chono   Bat        0%       0%  enough

    Exchanges
      Bat borrows Salkhi from Tuya for 4 ewes. In all he gets 4 of the 4 allowed.
      Bat borrows Burged from Dorj for 2 ewes. In all he gets 2 of the 6 allowed.
      Dorj borrows Chono from Bat for 3 ewes. In all he gets 6 of the 6 allowed.
      Tuya borrows Chono from Bat for 3 ewes. In all he gets 6 of the 6 allowed.

Give the option once for each promise. A ram may be promised to several groups, including his own
flock's. Names match as they do in the notes. The flock's ends at the first `/`, and the ram's starts
after the last `=`.

The other groups get the best plan that's left. A promise stands even if more ewes could be served
without it, and `--split` never splits a promised group. A new promise may change other groups' rams,
so promise every loan that's agreed.

A promise is refused, with exit code 2 and no plan, if it lacks the `/` or the `=`, names no group or
no ram on offer, or gives a group a second ram. It's also refused if the ram is over the limit for any
of the group's ewes, or if his promises add up to more ewes than he is allowed.

## Speed
On four cores, for made-up notes from test/valley.py:

| Notes | `plan` | `kinship` |
|-|-|-|
| 11,000 animals, with 42 rams and 1,800 ewes to breed | about 27 ms, 7 MB | 3 ms, 6 MB |
| 275,000 animals, with 600 rams and 24,000 ewes | about 120 ms, 52 MB | 70 ms, 61 MB |

With T for the shares and W for a weight on each ancestor, the kinships are T × W × Tᵀ. That product
is worked out for 16 rams at a time. An animal's row of T is half of each parent's, so its row of the
product comes from theirs, and T is never held whole.

The search replans a few groups at a time, in thousands of rounds on all cores. It skips a round if
a bound shows that it can't help. That bound needs a season of up to 128 groups with rams enough for
them, so a valley that's short of rams takes about 170 ms.

If groups have to be split, `--split` takes about a second for 600 ewes and 12 rams, and about three
for 24,000 ewes and 600 rams. Nearly all of that goes to looking for fewer pens and lower kinship.

## What's proved, checked and tested
The proofs about a plan start from the animals as they were read, the kinships as they were worked
out, and the group and ram that each promise was taken to name. They stop at the cells of the plan's
table. What comes before and after is only tested, except where this section says otherwise.

A proof of an answer doesn't rule out a panic or a hang, unless it says so. The proofs assume that
the code which their claims call, such as `unicode.name_key`, returns.

**Proved of every plan, split or not** (`advise` in src/report.stet and in src/split_report.stet):
- No ewe is put to a ram who is over the limit for her.
- No ram gets more ewes than he is allowed, counting all of his groups or pens.
- Every ewe of a promised group has the promised ram.
- The table has a row for each group or pen, with its name, its size and the ram that it gets.
- A row's Records cell says "enough" just when neither its ram nor any of its ewes has a gap in the
  generations asked for.

**Proved of a plan of whole groups** (src/rules.stet and src/mending.stet):
- A group only goes without if each ram lacks room for it, or is over the limit for one of its ewes.
- If the search proposes a plan that breaks a rule, it's mended, with no panic or hang. One that keeps
  the rules is left as it is.

**Proved of a split plan** (src/splitting.stet and src/pens.stet):
- No plan that keeps the limit, the allowances and the promises serves more ewes.
- Every ewe in a group is in just one pen, with the others of her group who get the same ram.

A split plan works out the kinships afresh. That the promises still keep the limit and the allowances
is then checked on every run.

**Also proved:**
- Notes that make an animal its own ancestor are refused, however long the line. That check never
  reports a loop that isn't there, and never hangs. It can only panic if a parent isn't among the
  animals that were read, which is checked on every run.
- An animal's parents are the ones that its sire and dam cells name, and a forgotten parent is nobody.
  The same spelling always means the same animal, with a row or without. Just the animals in the name
  column count as having a row. Matching a name in another case or spacing is only tested.
- The checks on promises refuse them just when a group has a second ram, or a ram is over the limit or
  his allowance. That promises which pass them always lead to a plan is only tested.
- Rounding never brings a kinship under the limit. Nor does it put one over, while the pair's longest
  lines add up to 52 generations or fewer. That's proved of the last step, which rounds to four
  places, and it takes the sign of a fused multiply-add as exact. That sign is only tested, and so is
  the margin for errors in the earlier steps.
- Each share that `shares` or `why` works out is from 0 to 100%, however deep the pedigree.
- `why` warns of thin records if either animal has a gap.
- The walk that `why` uses to look for doubtful names reaches every ancestor of the pair. That it then
  prints each one who has no row is only tested.

**Only tested:**
- The SIMD product gives the plain recursive calculation's kinship for each ram and ewe that it's
  asked about. They're equal while the pair's longest lines add up to 52 generations or fewer, and
  within one part in 10^12 in deeper tests.
- Cutting the files into rows and cells and passing all of them on, reading the sexes, flocks, groups
  and allowances from those, and refusing notes for any reason but a loop.
- Ditto marks in rows that have all their cells never silently lose an animal or swap parents.
- Respelling names, flocks and groups with spaces or invisible characters that still match changes no
  command's answer. A blank, `-`, `?` or `unknown` means the same with those characters in it.
- The list of ewes whose dam is in another flock, in `plan` and in `why`.
- The reason that a group is given for going without is true. It's checked against every plan for
  small flocks.
- The shares' values, the shared ancestors and the table that `kinship` prints.
- Passing the options to the plan, and the exit codes.
- Finding the group and the ram that a promise names, and the messages that refuse one.
- The table's layout and printing, its From, Average and Highest cells, and the order of a group's
  pens. Also the rest of the report, including the names in the lists for sorting ewes, and which
  gaps it and `why` name.
- The search finishes, finds a good plan and never needs mending. Mending a split plan finishes, and
  the report says if a plan was mended.
- Small plans are compared with every possible plan. The fast search and the fast reader give just
  what the plain ones do, which are kept in src/plain_search.tests and src/plain_notes.tests.
- A split plan's pens, kinship and ties. Small ones are compared with every possible plan. Larger ones
  are checked for two pens that one of their rams could take, and for as few pens as were once found.
- A split report's cells, exchanges, lists and reasons, on drawn notes, and that `--split` changes
  nothing if every group is served. The built program is checked and timed on 24,000 ewes.
- With promises, the other groups get the best plan that's left. Small plans are compared with every
  plan that keeps the promises, and large ones with taking those groups out of the notes by hand.
- From notes to the printed table, on drawn notes with up to three flocks and 70 rams. The built
  program is checked on valleys of up to 115,000 animals, with rams enough and without. It's also
  timed on large notes of odd shapes, and run on a full disk.
