// Why the rounding in `share` leaves each rope near its fair share.
part of load

spec fn strain_at(palace: Palace, pulls: Pulls, corner: Corner) -> Int {
  burden(palace, corner) * 1_210_000 / max(1, hold(pulls, corner))
}

spec fn demand_for(rope: Rope, pull: Int, strains: [Size]) -> Int {
  opaque

  require strains.size == 4

  asked = nearness(rope, :clock) * strains[0]
    + nearness(rope, :bell) * strains[1]
    + nearness(rope, :rose) * strains[2]
    + nearness(rope, :ivy) * strains[3]
  pull * max(1, asked / 121)
}

// A demand is a fair share in ten-millionths of a pound, give or take rounding.
spec fn is_near_share(amount: Int, palace: Palace, pulls: Pulls, rope: Rope) -> Bool {
  -2 * pulls[rope] <= amount - 10_000 * fair_share(palace, pulls, rope) <= 40_000 + pulls[rope]
}

// It matters little whether a corner's weight is divided before it's multiplied, or after.
proof fn dividing_first(palace: Palace, pulls: Pulls, rope: Rope, corner: Corner) {
  spec own = pulls[rope] * nearness(rope, corner)
  claim -own
    <= own * strain_at(palace, pulls, corner) - 1_210_000 * part_of(palace, pulls, rope, corner)
    <= 1_210_000

  dividing_either_way(burden(palace, corner), own, max(1, hold(pulls, corner)))
}

proof fn dividing_either_way(weight: Int, own: Int, whole: Int) {
  require weight >= 0 and own >= 0 and whole >= 1
  claim -own <= own * (weight * 1_210_000 / whole) - 1_210_000 * (weight * own / whole) <= 1_210_000
}

proof fn dividing_by_reach(pull: Int, asked: Int) {
  require pull >= 0 and asked >= 0
  claim (121 * (pull * max(1, asked / 121)) - pull * asked).abs() <= 121 * pull
}

proof fn demand_is_near_share(palace: Palace, pulls: Pulls, strains: [Size], rope: Rope) {
  require strains.size == 4
  require every corner: Corner { strains[Int(corner)] == strain_at(palace, pulls, corner) }
  claim is_near_share(demand_for(rope, pulls[rope], strains), palace, pulls, rope)

  dividing_first(palace, pulls, rope, :clock)
  dividing_first(palace, pulls, rope, :bell)
  dividing_first(palace, pulls, rope, :rose)
  dividing_first(palace, pulls, rope, :ivy)
  prove nearness(rope, :clock)
      + nearness(rope, :bell)
      + nearness(rope, :rose)
      + nearness(rope, :ivy)
    == 121
  dividing_by_reach(
    pulls[rope],
    nearness(rope, :clock) * strains[0]
      + nearness(rope, :bell) * strains[1]
      + nearness(rope, :rose) * strains[2]
      + nearness(rope, :ivy) * strains[3],
  )
}

// Each part is rounded down, by less than a thousandth of a pound.
proof fn first_parts_add_up(palace: Palace, pulls: Pulls, corner: Corner, ropes: Int) {
  require 0 <= ropes <= rope_count

  spec whole = max(1, hold(pulls, corner))
  spec held = range_list(0, ropes).sum(rope => pulls[rope] * nearness(rope, corner))
  spec parts = range_list(0, ropes).sum(rope => part_of(palace, pulls, rope, corner))
  claim parts * whole <= burden(palace, corner) * held <= (parts + ropes) * whole

  if ropes > 0 { first_parts_add_up(palace, pulls, corner, ropes - 1) }
}

proof fn parts_add_up(palace: Palace, pulls: Pulls, corner: Corner) {
  require pulls.any(pull => pull > 0)
  claim -12
    <= range_list(0, rope_count).sum(rope => part_of(palace, pulls, rope, corner))
      - burden(palace, corner)
    <= 0

  first_parts_add_up(palace, pulls, corner, rope_count)
}

proof fn first_demands_add_up(palace: Palace, pulls: Pulls, demands: [Demand], ropes: Int) {
  require 0 <= ropes <= rope_count and demands.size == rope_count
  require every rope: Rope { is_near_share(demands[rope], palace, pulls, rope) }

  spec shares = range_list(0, ropes).sum(rope => part_of(palace, pulls, rope, :clock))
    + range_list(0, ropes).sum(rope => part_of(palace, pulls, rope, :bell))
    + range_list(0, ropes).sum(rope => part_of(palace, pulls, rope, :rose))
    + range_list(0, ropes).sum(rope => part_of(palace, pulls, rope, :ivy))
  claim (demands[..ropes].sum() - 10_000 * shares).abs()
    <= 40_000 * ropes + 2 * pulls[..ropes].sum()

  if ropes > 0 {
    prove is_near_share(demands[ropes - 1], palace, pulls, ropes - 1)
    first_demands_add_up(palace, pulls, demands, ropes - 1)
  }
}

proof fn demands_add_up(palace: Palace, pulls: Pulls, demands: [Demand]) {
  require pulls.any(pull => pull > 0) and demands.size == rope_count
  require every rope: Rope { is_near_share(demands[rope], palace, pulls, rope) }
  claim (demands.sum() - palace.weight() * 10_000_000).abs() <= 2_010_000 + 2 * pulls.sum()

  corners_bear_it_all(palace)
  first_demands_add_up(palace, pulls, demands, rope_count)
  parts_add_up(palace, pulls, :clock)
  parts_add_up(palace, pulls, :bell)
  parts_add_up(palace, pulls, :rose)
  parts_add_up(palace, pulls, :ivy)
}

// Scaling the demands to the weight moves none of them by more than their total was out.
proof fn scaling_moves_little(pounds: Int, whole: Int, asked: Int, given: Int) {
  require 0 <= asked <= whole and (given * whole - pounds * asked).abs() < whole
  claim (given * 10_000_000 - asked).abs() <= 10_000_000 + (whole - pounds * 10_000_000).abs()
}

proof fn rounding_is_small(
  palace: Palace,
  pulls: Pulls,
  strains: [Size],
  demands: [Demand],
  parts: [Int],
) {
  require pulls.any(pull => pull > 0)
  require strains.size == 4 and demands.size == rope_count and parts.size == rope_count
  require every corner: Corner { strains[Int(corner)] == strain_at(palace, pulls, corner) }
  require every rope: Rope { demands[rope] == demand_for(rope, pulls[rope], strains) }
  require every rope, part in parts {
    (part * demands.sum() - palace.weight() * demands[rope]).abs() < demands.sum()
  }

  claim every rope: Rope { is_fair(parts[rope], palace, pulls, rope) }

  prove every rope: Rope { is_near_share(demands[rope], palace, pulls, rope) } by {
    demand_is_near_share(palace, pulls, strains, rope)
  }

  demands_add_up(palace, pulls, demands)
  prove every rope: Rope { is_fair(parts[rope], palace, pulls, rope) } by {
    prove pulls[rope] <= pulls.sum()
    scaling_moves_little(palace.weight(), demands.sum(), demands[rope], parts[rope])
  }
}

proof fn part_grows(palace: Palace, before: Pulls, after: Pulls, rope: Rope, corner: Corner) {
  require every other: Rope { after[other] <= before[other] }
  require after[rope] == before[rope]
  claim part_of(palace, after, rope, corner) >= part_of(palace, before, rope, corner)

  prove hold(after, corner) <= hold(before, corner)
}

proof fn smaller_fraction(a: Int, b: Int, c: Int, d: Int) {
  require a >= 0 and b >= 1 and c >= 0 and d >= 1 and a * d <= c * b
  claim a / b <= c / d
}
