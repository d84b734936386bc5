# Which Ram to Borrow

Herding families trade rams with their neighbors, and over the years their flocks become related. This
command helps them keep inbreeding low. It reads their parentage notes and recommends a ram for each
breeding group. It also shows the shared ancestors behind poor pairings, and says where the records are
too thin to judge.

It goes by *kinship*, which is how inbred a pair's lamb would be. That's 25% for a sire and his daughter,
12.5% for half-siblings and 6.25% for first cousins. No ewe is put to a ram who is over your *limit* on
the known records. The limit is 6.25% unless you choose another.

## Making a plan
The folder demo/ has three families' notes. To build the program and plan their season, run:

    stet build -o tmp/which-ram
    tmp/which-ram plan demo/*.csv

The plan begins:

    Rams for a kinship limit of 6.25%, on the known records

    Group        Ewes  Ram     From  Average  Highest  Records
    Bat/river       4  Salkhi  Tuya       0%       0%  enough
    Bat/hill        2  Zochin  Tuya       0%       0%  too thin for the ram
    Dorj/spring     3  Chono   Bat   1.0417%   3.125%  too thin for 1 ewe
    Tuya/ridge      3  Chono   Bat        0%       0%  enough

So the four ewes of Bat's river group get Salkhi, from Tuya's flock. Average and Highest are his kinship
with them, and Records says whether enough of their ancestors are known to trust those figures. The
report goes on to list the loans to arrange, the poor pairings and what's worth asking about.

You can also change the plan's terms, or look something up:

    tmp/which-ram plan demo/*.csv --limit 3.125   # a stricter limit, in percent
    tmp/which-ram plan demo/*.csv --all           # print long lists in full
    tmp/which-ram why Chono Tsetseg demo/*.csv    # one pair's shared ancestors
    tmp/which-ram shares Tsetseg demo/*.csv       # what she inherits from each ancestor
    tmp/which-ram kinship demo/*.csv              # every ram with every ewe, as CSV

The exit code is 1 if any ewe in a group is left without a ram, and 2 if the notes or options are
refused or the output can't be written.

## What to write down
Each family keeps a UTF-8 CSV file with these seven columns. Other columns are ignored.

    name,sex,sire,dam,flock,group,max_ewes
    Chono,ram,Khar,Khaliun,Bat,,6
    Oyu,ewe,Baatar,?,Dorj,spring,

- Give each animal one row in all of the files. Names must differ between flocks too.
- Give even the oldest ancestors rows, or they won't count as known. Leave their parents blank.
- Leave a forgotten parent or flock blank, or write `?`, `-` or `unknown`. `0` is taken for a name.
- Give `group` to each ewe who is to be bred, and `max_ewes` to each ram who is on offer. For the
  others, leave those blank or write `-`. A group of `?` or `unknown` is refused, since she may be
  running with a ram.

## How the plan is chosen
Each group is kept whole, so a ram can only take one if he is within the limit for every ewe in it, and
has room for them all. The best plan serves the most ewes, and then has the lowest total kinship. Ties
go to rams with full records, and then to a flock's own rams.

With more than a dozen or so groups there may be too many plans to try, and the report then says that
its plan is only the best that it found. Such a plan may leave out a group that a better one would serve.

A pairing is too thin to judge if either animal has a *gap*, which is a parent or grandparent who is
forgotten or has no row. `--generations 3` asks for great-grandparents too. A ram with forgotten parents
looks unrelated, so he may be preferred to one whose kinship is known. The plan marks him as too thin
to judge, but `kinship` doesn't.

## Splitting groups
One daughter in a group rules a ram out for all of it. With `--split`, each ewe gets her own ram, or
none. A *pen* is the ewes of one group who get the same ram, and those who get none are a pen too.
At a limit of 3%, Dorj/spring goes without unless groups are split:

    tmp/which-ram plan demo/*.csv --limit 3 --split

That plan begins:

    Rams for a kinship limit of 3%, on the known records

    Group        Ewes  Ram     From  Average  Highest  Records
    Bat/river       4  Salkhi  Tuya       0%       0%  enough
    Bat/hill        1  Burged  Dorj       0%       0%  enough
    Bat/hill        1  Zochin  Tuya       0%       0%  too thin for the ram
    Dorj/spring     2  Chono   Bat        0%       0%  too thin for 1 ewe
    Dorj/spring     1  Zochin  Tuya       0%       0%  too thin for the ram
    Tuya/ridge      3  Chono   Bat        0%       0%  enough

    Exchanges
      Bat borrows Salkhi from Tuya for 4 ewes. In all he gets 4 of the 4 allowed.
      Bat borrows Burged from Dorj for 1 ewe. In all he gets 1 of the 6 allowed.
      Bat borrows Zochin from Tuya for 1 ewe. In all he gets 2 of the 2 allowed.
      Dorj borrows Chono from Bat for 2 ewes. In all he gets 5 of the 6 allowed.
      Dorj borrows Zochin from Tuya for 1 ewe. In all he gets 2 of the 2 allowed.
      Tuya borrows Chono from Bat for 3 ewes. In all he gets 5 of the 6 allowed.

    Sorting the split groups
      Bat/hill, with Burged: Tsas
      Bat/hill, with Zochin: Ganga
      Dorj/spring, with Chono: Altan, Oyu
      Dorj/spring, with Zochin: Mongon

The table has a row for each pen. Any ewe who still has no ram is listed under "Ewes without a ram",
with the reason. That list and the one for sorting are never cut short.

The best plan serves the most ewes. Next it has the fewest pens, since each takes herding, and then
the lowest total kinship. Ties go to the fewest pens whose ram has thin records, and then the fewest
whose ram is borrowed. If every group is served without `--split`, the option changes nothing.

The plan always serves as many ewes as any that keeps the promises (see below), and never leaves a
group with two rams where one of them could take both pens. With up to 12 ewes and 4 rams, it's the
very best. Beyond that, the report says if its plan is only the best that it found, and one with
fewer pens may then exist.

## Promised rams
If a loan is already agreed, `--promise FLOCK/GROUP=RAM` gives that whole group that ram:

    tmp/which-ram plan demo/*.csv --promise Bat/hill=Burged

That plan begins:

    Rams for a kinship limit of 6.25%, on the known records

    Group        Ewes  Ram     From  Average  Highest  Records
    Bat/river       4  Salkhi  Tuya       0%       0%  enough
    Bat/hill        2  Burged  Dorj  1.5625%   3.125%  enough
    Dorj/spring     3  Chono   Bat   1.0417%   3.125%  too thin for 1 ewe
    Tuya/ridge      3  Chono   Bat        0%       0%  enough

    Exchanges
      Bat borrows Salkhi from Tuya for 4 ewes. In all he gets 4 of the 4 allowed.
      Bat borrows Burged from Dorj for 2 ewes. In all he gets 2 of the 6 allowed.
      Dorj borrows Chono from Bat for 3 ewes. In all he gets 6 of the 6 allowed.
      Tuya borrows Chono from Bat for 3 ewes. In all he gets 6 of the 6 allowed.

Give the option once for each promise. A ram may be promised to several groups, including his own
flock's. Names match as they do in the notes. The flock's name ends at the first `/`, and the ram's
starts after the last `=`. So a promise can't name a flock that has a `/`, or a ram who has a `=`.

The other groups get the best plan that's left. A promise stands even if more ewes could be served
without it, and `--split` never splits a promised group. A new promise may change other groups' rams,
so promise every loan that's agreed.

A promise is refused, with exit code 2 and no plan, if it lacks the `/` or the `=`, names no group or
no ram on offer, or gives a group a second ram. It's also refused if the ram is over the limit for any
of the group's ewes, or if his promises add up to more ewes than he is allowed.

## How notes can be misread
**Spellings.** Names match whatever their case, and despite doubled, no-break, wide or narrow spaces, and
characters such as zero-width spaces and soft hyphens. NOTES.md lists them. Any other difference can
hide kinship. `Ih Khar` is taken for another animal than `Ikh Khar`, and Latin `Xap` isn't Cyrillic `Хар`.
The plan lists the parents who have no row, so check their spellings. One who is farther back than the
generations asked for leaves the records "enough". `why` names all of those behind its pair.

**Namesakes.** A parent with no row is taken for any neighbor's animal of the same name, and gets that
pedigree. The notes can't settle that, so `plan` and `why` list the ewes whose dam is in another flock.
That changes no kinship, plan or Records cell. The list misses a ram's dam, any sire, a namesake in the
same flock, and an ewe or dam whose flock isn't given. It also has any ewe who simply changed flocks.

**Ditto marks.** Don't write `"` for "as above", since CSV makes one cell of all that's between two of
them. A file is refused if a cell has a line break and at least as many separators as lie between the
headings, or if lone marks spread that many over several cells. Other remarks of several lines are read.
So a real remark with that many separators is refused too, and a row that lacks some of its cells can
still be lost. A ditto that a spreadsheet saved is just the text `"`, and never means "as above".

## Known limits
- The reasons for going without count a promised ram as on offer, with his whole allowance. So a group
  may be told "Split it" or "Another plan may serve it" when the promises leave no room for it.
- If the rams have little room to spare, `plan` can miss a plan that serves every group whole. Try
  `--split`, which may find it without splitting any.
- With `--split`, the poor pairings and thin records are listed by whole groups. So "Poor pairings, which
  the plan avoids" may list a ram who does get the ewes of that group who aren't too close to him.
- `--all` is the only way to list every doubtful spelling, and it's costly for large notes. For 275,000
  animals it prints 1.8 GB, and takes 14 s and 4 GB of memory. With `--limit 1` those are about tripled.
- Very deep pedigrees slow `plan` sharply. For 24,000 ewes it takes 0.3 s with 50 years of records, 4 s
  with 60 and 16 s with 100. With 60 years and a group for each ewe, it takes 45 s.

## Speed
These times are for four cores, and made-up notes from test/valley.py.

| Notes | `plan` | `kinship` |
|-|-|-|
| 11,000 animals, with 42 rams and 1,800 ewes to breed | about 27 ms, 7 MB | 3 ms, 6 MB |
| 275,000 animals, with 600 rams and 24,000 ewes | about 120 ms, 52 MB | 70 ms, 61 MB |

With T for the shares and W for a weight on each ancestor, the kinships are T × W × Tᵀ. That product
is worked out for 16 rams at a time. An animal's row of T is half of each parent's, so its row of the
product comes from theirs, and T is never held whole.

The search replans a few groups at a time, in thousands of rounds on all cores. It skips a round if
a bound shows that it can't help. That bound needs a season of up to 128 groups with rams enough for
them, so a valley that's short of rams takes about 170 ms.

If groups have to be split, `--split` takes about a second for 600 ewes and 12 rams, and about three
for 24,000 ewes and 600 rams. Nearly all of that goes to looking for fewer pens and lower kinship.

## What's proved and what's only tested
What's proved holds for every input, and what's tested holds for the inputs that were tried. A proof of
an answer doesn't rule out a panic or a hang, unless it says so. The proofs assume that the code which
their claims call, such as `unicode.name_key`, returns.

### The plan
These proofs start from the animals as they were read, the kinships as they were worked out, and the
group and ram that each promise was taken to name. They stop at the cells of the plan's table. Most are
claims on `advise`, in src/output/report.stet and src/output/split_report.stet. It's **proved** that:
- No ewe is put to a ram who is over the limit for her, no ram gets more ewes than he is allowed, and
  every ewe of a promised group has the promised ram.
- A whole group only goes without if each ram lacks room for it, or is over the limit for one of its ewes.
- No plan that keeps the limit, the allowances and the promises serves more ewes than a split plan does.
  Each of its ewes is in just one pen, with the others of her group who get the same ram.
- The table has a row for each group or pen, with its name, its size and its ram. The Records cell says
  "enough" just when neither that ram nor any of those ewes has a gap.
- The checks on promises refuse them just when a group has a second ram, or a ram is over the limit or
  his allowance.
- If the search proposes whole groups that break a rule, its plan is mended, with no panic or hang. One
  that keeps the rules is left as it is.

A split plan works out the kinships afresh. That the promises still keep the limit and the allowances
is then checked on every run.

It's **only tested** that the searches finish, find good plans and never need mending, that mending a
split plan finishes, and that promises which pass the checks always lead to a plan. Small plans are
compared with every possible plan. Large ones are compared with a plain search, with taking the promised
groups out by hand, and with the fewest pens that were once found. They're also checked for two pens
that one ram could take.

### The notes
It's **proved** that:
- Notes that make an animal its own ancestor are refused, however long the line. That check never
  reports a loop that isn't there, and never hangs. It can only panic if a parent isn't among the
  animals that were read, which is checked on every run.
- An animal's parents are the ones that its sire and dam cells name, and a forgotten parent is nobody.
  The same spelling always means the same animal, and just those in the name column count as having a row.

The rest of the reading is **only tested**, mostly against a plain reader. That includes cutting the files
into cells and passing them all on, the other columns, and every refusal but that of a loop. It's also
only tested that another case, spacing or invisible character changes no name or blank, and that ditto
marks in rows that have all their cells never silently lose an animal or swap parents.

### Kinships and ancestors
It's **proved** that:
- Rounding never brings a kinship under the limit. Nor does it put one over, while the pair's longest
  lines add up to 52 generations or fewer. This covers the last step, which rounds to four places, and it
  takes the sign of a fused multiply-add as exact.
- Each share that `shares` or `why` works out is from 0 to 100%, however deep the pedigree.
- `why` warns of thin records if either animal has a gap, and its walk to look for doubtful names reaches
  every ancestor of the pair.

The kinships themselves are **only tested**, against the plain recursive calculation. They're equal to it
up to those 52 generations, and within one part in 10^12 in deeper tests. That sign, the margin for errors
before the last step, the shares' values and the shared ancestors are only tested too.

### The command line and what's printed
All the rest is **only tested**, by running whole commands. That covers the options, the exit codes, the
messages, and finding what a promise names. It also covers the table's layout and order, its From,
Average and Highest cells, the report's reasons and lists, the gaps and doubtful names that are printed,
and the table from `kinship`. The built program is checked on up to 275,000 animals, timed on split
plans and on notes of odd shapes, and run on a full disk.

## Working on the code
NOTES.md has the rules that must always hold, and the finer ones that this page leaves out.

| Where | What's there |
|-|-|
| src/ | The command line in main.stet, and what the folders share: percentages, promises and mistakes |
| src/reading/ | From files to a `Herd`. cells.stet says what a cell means, and spelling.stet when names match |
| src/relatedness/ | The pedigree, the walks up it and the SIMD product that gives the kinships |
| src/whole/ | A `Season` of whole groups, and the proved rules for its `Plan` |
| src/whole/search/ | The search that proposes that plan, starting at search.stet |
| src/split/ | A `Roster` of single ewes, and the proved rules for its `SplitPlan` |
| src/split/search/ | The search that proposes that plan, starting at split_search.stet |
| src/output/ | What each command prints |
| src/command_tests/ | Tests of whole commands, by topic. A module's own tests are beside it |
| test/ | Scripts that run the built program on large notes |

The `plain_*.tests` files, the spec functions and the scripts work things out for themselves on purpose,
so don't merge them with the code that they check. To check a change, run:

    stet prove --thorough
    stet test --thorough --scripts

Without `--thorough` the scripts get a slower build, which may miss test/large_split.py's time limit.
