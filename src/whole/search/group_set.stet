// A set of groups, for a season that has few enough to give each a bit.
import masks

pub const max_groups = 128

pub type GroupSet { low: u64 = 0, high: u64 = 0 }

pub inline fn GroupSet.new() -> GroupSet { GroupSet {} }

pub inline fn GroupSet.only(group: u32) -> GroupSet {
  require group < max_groups

  bit = u64(1) << (group % 64)
  GroupSet { low: bit * u64(group < 64), high: bit * u64(group >= 64) }
}

pub inline fn GroupSet.of(groups: [u32]) -> GroupSet {
  var set = GroupSet {}
  for group in groups { set = set.plus(GroupSet.only(group)) }
  set
}

pub inline fn GroupSet.plus(self, other: GroupSet) -> GroupSet {
  GroupSet { low: @low | other.low, high: @high | other.high }
}

pub inline fn GroupSet.minus(self, other: GroupSet) -> GroupSet {
  GroupSet { low: @low & ~other.low, high: @high & ~other.high }
}

pub inline fn GroupSet.meets(self, other: GroupSet) -> Bool {
  ((@low & other.low) | (@high & other.high)) != 0
}

pub inline fn GroupSet.each(self, visit: fn(Size)) {
  each_bit(@low, visit)
  each_bit(@high, group => visit(64 + group))
}

inline fn each_bit(word: u64, visit: fn(Size)) {
  var rest = word
  while rest != 0 {
    visit(masks.first_set_bit(rest))
    rest = masks.clear_first_set_bit(rest)
  }
}
