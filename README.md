# Which Ram to Borrow

Reads neighboring families' parentage notes, works out the kinship of every ram with every ewe, and
recommends a ram for each breeding group. It also shows the shared ancestors behind poor pairings,
and says where the records are too thin to judge.

    stet build -o tmp/which-ram
    tmp/which-ram plan demo/*.csv                 # the plan, for a limit of 6.25%
    tmp/which-ram plan demo/*.csv --limit 3.125   # a stricter limit, in percent
    tmp/which-ram why Chono Tsetseg demo/*.csv    # one pair's shared ancestors
    tmp/which-ram shares Tsetseg demo/*.csv       # what she inherits from each ancestor
    tmp/which-ram kinship demo/*.csv              # every ram with every ewe, as CSV

The first plan begins:

    Rams for a kinship limit of 6.25%, on the known records

    Group        Ewes  Ram     From  Average  Highest  Records
    Bat/river       4  Salkhi  Tuya       0%       0%  enough
    Bat/hill        2  Zochin  Tuya       0%       0%  too thin for the ram
    Dorj/spring     3  Chono   Bat   1.0417%   3.125%  too thin for 1 ewe
    Tuya/ridge      3  Chono   Bat        0%       0%  enough

The exit code is 1 if a group is left without a ram, and 2 if the notes or options are refused.

## The notes
Each file is UTF-8 CSV with these seven columns. Other columns are ignored.

    name,sex,sire,dam,flock,group,max_ewes
    Chono,ram,Khar,Khaliun,Bat,,6
    Oyu,ewe,Baatar,?,Dorj,spring,

- An animal has one row in all of the files, so names must differ between flocks too.
- Leave a forgotten parent blank, or write `?`.
- Give `group` to each ewe who is to be bred, and `max_ewes` to each ram who is on offer.

## The plan
A pair's kinship is how inbred their lamb would be: 25% for a sire and his daughter, 12.5% for
half-siblings and 6.25% for first cousins. A ram can only take a group if he is within the limit for
every ewe in it. The best plan serves the most ewes, and then has the lowest total kinship. Ties go
to rams with full records, and then to a flock's own rams. With more than a dozen or so groups there
may be too many plans to try, and the report then says that its plan is only the best that it found.

A pairing is too thin to judge if either animal has an unknown parent or grandparent.
`--generations 3` asks for great-grandparents too. `--all` prints long lists in full.

## Speed
On four cores, for made-up notes from test/valley.py:

| Notes | `plan` | `kinship` |
|-|-|-|
| 11,000 animals, with 42 rams and 1,800 ewes to breed | about 27 ms, 7 MB | 3 ms, 6 MB |
| 275,000 animals, with 600 rams and 24,000 ewes | about 120 ms, 52 MB | 70 ms, 61 MB |

With T for the shares and W for a weight on each ancestor, the kinships are T × W × Tᵀ. That product
is worked out for 16 rams at a time. An animal's row of T is half of each parent's, so its row of the
product comes from theirs, and T is never held whole.

The search replans a few groups at a time, in thousands of rounds on all cores. It skips a round if
a bound shows that it can't help. That bound needs a season of up to 128 groups with rams enough for
them, so a valley that's short of rams takes about 170 ms.

## What's proved, checked and tested
- **Proved:** parent links that make an animal its own ancestor, by a line of any length, are never
  accepted. Reading those links from the notes, and accepting sound ones, is only tested.
- **Proved:** what's taken as a ram's highest kinship with a group is at least his computed kinship
  with each of its ewes. Filing it under the right ram and group is only tested.
- **Checked on every run, by a check that's proved right:** given those highest kinships, no
  recommended pairing is over the limit, no ram gets more ewes than allowed, and no group goes without
  while a ram within the limit has room. That the search always passes this check, and that the
  report prints the plan that passed, is only tested.
- **Only tested:** the SIMD kinships match the plain recursive calculation. They're equal to it while
  the ram's and the ewe's longest lines add up to 52 generations or fewer, and within one part in
  10^12 in deeper tests. Small plans are compared with every possible plan. The shares, the shared
  ancestors and the thin records are only tested too.
- **Only tested:** the fast search and the fast reader give just what the plain ones do, which are
  kept in src/plain_search.tests and src/plain_notes.tests.
