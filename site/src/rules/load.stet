// How the palace's weight is shared among the ropes.
//
// Each corner's weight is split among all the birds, in proportion to a bird's strength times its
// rope's reach to that corner. A corner that's heavy for the strength that reaches it sags.
must not panic

import ./palace { Corner, Palace, Weight, burden, corners_bear_it_all, most_pounds }
import ./rigging { Rope, rope_count }
import ./training { fine, least_strength, most_strength }

part proofs/load

// The ropes stand around the edge of a grid of four by four.
pub const grid_edge = 3

// How many steps a rope is from the left of the roof, and from the back.
pub table position(rope: Rope) -> (Int, Int) {
  0  => (0, 0)
  1  => (1, 0)
  2  => (2, 0)
  3  => (3, 0)
  4  => (3, 1)
  5  => (3, 2)
  6  => (3, 3)
  7  => (2, 3)
  8  => (1, 3)
  9  => (0, 3)
  10 => (0, 2)
  11 => (0, 1)
}

// Ropes that count as neighbors for mates really are one step apart on the roof.
claim every rope: Rope {
  (a, b) = (position(rope), position(rigging.next(rope)))
  (a.0 - b.0).abs() + (a.1 - b.1).abs() == 1
}

const full_reach = 121

// How much of a rope's pull goes to a corner, out of `full_reach`. It's never nothing, so a
// corner's weight has somewhere to go as long as any bird is left.
fn reach(rope: Rope, corner: Corner) -> Int {
  claim result == nearness(rope, corner)
  claim 1 <= result <= 100

  (x, y) = position(rope)
  across = if corner.is_right { x } else { grid_edge - x }
  along = if corner.is_front { y } else { grid_edge - y }
  (1 + 3 * across) * (1 + 3 * along)
}

claim every rope: Rope {
  reach(rope, :clock) + reach(rope, :bell) + reach(rope, :rose) + reach(rope, :ivy) == full_reach
}

// The strength on a rope, in thousandths of a pound, which is 0 for an empty one.
pub type Pull = Int where it == 0 or least_strength <= it <= most_strength
pub type Pulls = List<Pull> where it.size == rope_count

fn support(pulls: Pulls, corner: Corner) -> Size {
  claim result == hold(pulls, corner)
  claim every rope: Rope { pulls[rope] * reach(rope, corner) <= result }

  var total = 0
  for rope, pull in pulls { total += pull * reach(rope, corner) }
  total
}

// The most that one corner can ask of one rope, which is all of the heaviest palace.
const most_asked = most_pounds * fine * full_reach * 10_000

// A corner's weight as a fraction of the strength that reaches it, in hundredths of a percent.
fn strain(palace: Palace, pulls: Pulls, corner: Corner) -> Size {
  claim every rope: Rope { pulls[rope] * reach(rope, corner) * result <= most_asked }
  claim result <= most_asked
  claim result == strain_at(palace, pulls, corner)

  palace.weight_at(corner) * full_reach * 10_000 / max(1, support(pulls, corner))
}

// A rope's nearness to a corner is 10 by 10 on that corner's tower, and 3 less for each step away.
spec fn nearness(rope: Rope, corner: Corner) -> Int {
  opaque

  claim 1 <= result <= 100

  (x, y) = position(rope)
  (tower_x, tower_y) = position(3 * Int(corner))
  (10 - 3 * (x - tower_x).abs()) * (10 - 3 * (y - tower_y).abs())
}

// How firmly the flock holds a corner.
pub spec fn hold(pulls: Pulls, corner: Corner) -> Int {
  opaque

  range_list(0, rope_count).sum(rope => pulls[rope] * nearness(rope, corner))
}

// A bird's part of a corner's weight is its part of the hold on that corner.
spec fn part_of(palace: Palace, pulls: Pulls, rope: Rope, corner: Corner) -> Int {
  burden(palace, corner) * (pulls[rope] * nearness(rope, corner)) / max(1, hold(pulls, corner))
}

// What a rope should carry for its position and strength, in thousandths of a pound.
pub spec fn fair_share(palace: Palace, pulls: Pulls, rope: Rope) -> Int {
  part_of(palace, pulls, rope, :clock)
    + part_of(palace, pulls, rope, :bell)
    + part_of(palace, pulls, rope, :rose)
    + part_of(palace, pulls, rope, :ivy)
}

// Rounding costs at most 1.25 lb, and 0.04% of the strength on the ropes.
pub spec fn is_fair(pounds: Int, palace: Palace, pulls: Pulls, rope: Rope) -> Bool {
  (pounds * fine - fair_share(palace, pulls, rope)).abs() <= 1250 + pulls.sum() / 2500
}

// The pounds on each rope.
pub fn share(palace: Palace, pulls: Pulls) -> List<Int> {
  require pulls.any(pull => pull > 0)
  claim result.size == rope_count
  claim result.sum() == palace.weight()
  claim every rope, pounds in result { pounds >= 0 and (pulls[rope] > 0 or pounds == 0) }
  claim every rope: Rope { is_fair(result[rope], palace, pulls, rope) }

  strains = Corner.all.map(corner => strain(palace, pulls, corner))
  demands = List.filled_by(rope_count, rope => demand(rope, pulls[rope], strains))
  parts = apportion(palace.weight(), demands)
  proof rounding_is_small(palace, pulls, strains, demands, parts)
  parts
}

// When other birds let go, one that stays is never due less.
pub proof fn leaving_lightens_nobody(palace: Palace, before: Pulls, after: Pulls, rope: Rope) {
  require every other: Rope { after[other] == before[other] or after[other] == 0 }
  require after[rope] > 0
  claim fair_share(palace, after, rope) >= fair_share(palace, before, rope)

  part_grows(palace, before, after, rope, :clock)
  part_grows(palace, before, after, rope, :bell)
  part_grows(palace, before, after, rope, :rose)
  part_grows(palace, before, after, rope, :ivy)
}

type Demand = Int where 0 <= it <= 4 * most_asked / full_reach

// What the four corners ask of a rope, in units that only matter next to another rope's.
fn demand(rope: Rope, pull: Pull, strains: [Size]) -> Demand {
  proved require strains.size == 4 and strains.all(strain => strain <= most_asked)
  proved require every corner: Corner {
    pull * reach(rope, corner) * strains[Int(corner)] <= most_asked
  }

  claim (result > 0) == (pull > 0)
  claim result == demand_for(rope, pull, strains)

  asked = Corner.all.sum(corner => reach(rope, corner) * strains[Int(corner)])
  pull * max(1, asked / full_reach)
}

// Splits whole pounds in proportion to the demands. What one share loses or gains by rounding is
// carried on to the next, so the shares add up exactly.
fn apportion(pounds: Weight, demands: [Demand]) -> List<Int> {
  proved require demands.size == rope_count and demands.sum() > 0
  claim result.size == demands.size and result.sum() == pounds
  claim every i, part in result {
    part >= 0 and (part * demands.sum() - pounds * demands[i]).abs() < demands.sum()
  }

  whole = demands.sum()
  var parts = List<Int>(), carry = whole / 2
  for at, asked in demands {
    invariant 0 <= carry < whole
    invariant parts.sum() * whole + carry == pounds * demands[..at].sum() + whole / 2

    due = pounds * asked + carry
    parts.push(due / whole)
    carry = due % whole
  }

  parts
}

const steepest = 30

// The sag, from a corner's strain and the whole flock's, both in hundredths of a percent.
pub spec fn droop(palace: Palace, pulls: Pulls, corner: Corner) -> Int {
  claim -30 <= result <= 30

  if pulls.sum() == 0 { return 0 }
  here = burden(palace, corner) * 1_210_000 / max(1, hold(pulls, corner))
  overall = palace.weight() * 10_000_000 / pulls.sum()
  max(-30, min(30, (here - overall) / 200))
}

// How many degrees a corner hangs below the level, which is negative if it rides high. It's half a
// degree for each percent by which the corner is under more strain than the flock as a whole.
pub fn sag(palace: Palace, pulls: Pulls, corner: Corner) -> Int {
  claim result == droop(palace, pulls, corner)

  if pulls.sum() == 0 { return 0 }
  overall = palace.weight() * fine * 10_000 / pulls.sum()
  ((strain(palace, pulls, corner) - overall) / 200).clamp(-steepest, steepest)
}

// A corner that has a quarter of the weight or more, and at most three sixteenths of the strength,
// hangs at least 8° low, unless the flock could lift the palace twice over.
pub proof fn a_weak_corner_sags(palace: Palace, pulls: Pulls, corner: Corner) {
  require 0 < pulls.sum() <= 2 * palace.weight() * fine
  require 4 * burden(palace, corner) >= palace.weight() * fine
  require 16 * hold(pulls, corner) <= 3 * full_reach * pulls.sum()
  claim droop(palace, pulls, corner) >= 8
}

// A corner that has as large a part of the strength as of the weight never hangs low.
pub proof fn a_sound_corner_holds(palace: Palace, pulls: Pulls, corner: Corner) {
  require burden(palace, corner) * full_reach * pulls.sum()
    <= palace.weight() * fine * hold(pulls, corner)
  claim droop(palace, pulls, corner) <= 0

  if pulls.sum() > 0 {
    smaller_fraction(
      burden(palace, corner) * 1_210_000,
      hold(pulls, corner),
      palace.weight() * 10_000_000,
      pulls.sum(),
    )
  }
}
