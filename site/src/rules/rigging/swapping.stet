// Exchanging what's on two ropes, which is how the palace is steadied.
part of rigging

// Two ropes whose holders are to change places.
pub data Swap { first: Rope, second: Rope } where first < second

// The ropes after a swap, unless that would part two mates.
pub fn Rigging.swapped(self, swap: Swap) -> Rigging? {
  claim (result is none) == parts_mates(self, swap)
  claim if result is some(after) { is_swap(self, swap, after) and same_crew(self, after) }

  var holders = copy @holders
  holders.swap(swap.first, swap.second)
  if keeps_mates_together(holders) { Rigging { holders } } else { none }
}

fn keeps_mates_together(holders: [Goose?; rope_count]) -> Bool {
  every rope in 0..rope_count {
    mate = holders[rope]?.mate()
    mate is none or holders[next(rope)] == mate or holders[previous(rope)] == mate
  }
}

pub spec fn is_swap(before: Rigging, swap: Swap, after: Rigging) -> Bool {
  every rope: Rope { after.holders[rope] == before.holders[across(swap, rope)] }
}

spec fn parts_mates(rigging: Rigging, swap: Swap) -> Bool {
  any a: Rope {
    any b: Rope {
      rigging.holders[a] is some(goose)
        and goose.mate() is some(mate)
        and rigging.holders[b] == mate
        and across(swap, b) != next(across(swap, a))
        and across(swap, b) != previous(across(swap, a))
    }
  }
}

// The rope to which a swap takes the holder of this one.
spec fn across(swap: Swap, rope: Rope) -> Rope {
  if rope == swap.first { swap.second } else if rope == swap.second { swap.first } else { rope }
}
