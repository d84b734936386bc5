// How many steps each piece of the search's work is charged. Steps stand in for a clock, so that
// the same notes give the same plan on any machine.
//
// A charge is a rough guess at the time: a fixed part, and more for each pen or ewe that's gone
// through, or each word of a `Bunch`. Every one of them can change the plan that's printed, since
// the search stops when its steps run out.

// Taking a pen from its ram, after looking back through so many of his groups.
pub inline fn release(holders_passed: Int) -> Int { 30 + holders_passed / 2 }

// Looking for a group among those that are saved for an undo.
pub inline fn find_saved(saved_count: Size) -> Int { saved_count }

// Copying a group's pens for an undo. The 2 more are its list of pens and its loose ewes.
pub inline fn save(pen_count: Size, word_count: Size) -> Int { (pen_count + 2) * (50 + word_count) }

// Going through a group's pens for the next links of a chain.
pub inline fn add_links(pen_count: Size) -> Int { 10 + 2 * pen_count }

// Counting the ewes who could move to one of those pens.
pub inline fn try_pen(word_count: Size) -> Int { 10 + word_count }

// Passing over one of a ram's groups, which didn't end the chain.
pub const pass_holder = 3

// Moving ewes along one link of a chain.
pub inline fn follow_link(word_count: Size) -> Int { 30 + 3 * word_count }

// Looking for a group's empty pens.
pub inline fn close_empty(pen_count: Size) -> Int { 2 + pen_count }

// Scoring every ram for a group's loose ewes. Only the words that have one of them are counted.
pub inline fn choose_ram(ram_count: Size, loose_count: Size, word_count: Size) -> Int {
  100 + ram_count * (2 + min(loose_count, word_count)) / 2
}

// Sorting the ewes of two pens, and dealing them out again.
pub inline fn redeal_pair(ewe_count: Int, word_count: Size) -> Int {
  50 + 5 * word_count + 30 * ewe_count
}

// Adding up a group's cost before and after a round.
pub inline fn compare_costs(ewe_count: Size, pen_count: Size, word_count: Size) -> Int {
  10 * ewe_count + pen_count * (200 + 2 * word_count)
}
