# Notes

## Open questions
- **Is a ram with no known parents a safe choice?** On the known records he is related to nobody, so
  he tends to win. SPEC.md judges by the known records, so he is recommended, and each of his
  pairings is marked as too thin to judge. The family may prefer that he were chosen last.
- **May a breeding group be split between rams?** SPEC.md asks for "a ram for each breeding group",
  so it isn't. A group that no one ram can take gets none, and the plan says why.

## Rules that must always hold
1. No ewe is put to a ram who is closer kin to her than our limit, on the known records.
2. No ram gets more ewes than he is allowed, counting all of his groups.
3. The kinship that we're shown is what the plain recursive calculation gives, within tolerance.
4. Notes that make an animal its own ancestor are rejected.
5. No group goes without a ram while one who is within the limit has room for it.
6. A pairing with gaps in its recent pedigree is never passed off as one that could be judged.
