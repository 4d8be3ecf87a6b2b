import json
import ./fixtures { drawn }

// One letter for each rope: its holder's initial, or a dot.
fn sketch(rigging: Rigging) -> Text {
  rigging.holders.map(holder => Text(holder?.title[..1] else ".")).join("")
}

// The ropes are counted from 1, as they are on the page.
fn given(picture: Str, goose: Goose, number: Int) -> Text {
  var rigging = drawn(picture)
  rigging.seat_keeping_crew(goose, number - 1)
  sketch(rigging)
}

fn rigged(moves: [(Goose, Rope)]) -> Rigging {
  var rigging = Rigging()
  for (goose, rope) in moves { rigging.seat_keeping_crew(goose, rope) }
  rigging
}

test "a mate takes the next rope, even around the first corner" {
  expect sketch(rigged([(:agatha, 3)])) == "...AB......."
  expect sketch(rigged([(:agatha, 11)])) == "B..........A"
}

test "a mate takes the other side if that saves unseating someone" {
  expect sketch(rigged([(:horace, 4), (:agatha, 3)])) == "..BAH......."
}

test "a goose that's put on its mate's rope swaps with it" {
  expect sketch(rigged([(:agatha, 3), (:agatha, 4)])) == "...BA......."
}

test "a pair that's in the way shifts together, and keeps its order" {
  expect sketch(rigged([(:agatha, 3), (:horace, 4)])) == "..ABH......."
  expect sketch(rigged([(:agatha, 3), (:horace, 3)])) == "...HAB......"
}

test "a goose that could shift either way goes clockwise" {
  expect sketch(rigged([(:pip, 11), (:horace, 11)])) == "P..........H"
}

test "geese and pairs trade places" {
  expect sketch(rigged([(:horace, 0), (:pip, 5), (:horace, 5)])) == "P....H......"
  expect sketch(rigged([(:agatha, 0), (:clover, 5), (:agatha, 5)])) == "CD...AB....."
  expect sketch(rigged([(:agatha, 0), (:pip, 5), (:horace, 6), (:moss, 4), (:agatha, 5)]))
    == "PH..MAB....."
}

test "a trade gives the goose its rope, and leaves alone whoever is far from it" (
  moves: List<(Goose, Rope)>,
  goose: Goose,
  rope: Rope,
) {
  before = rigged(moves)
  var after = copy before
  after.trade_or_unseat(goose, rope, each(next(rope), previous(rope)))
  expect after.holders[rope] == goose
  for far, holder in before.holders {
    is_far = 2 < (far - rope).floor_mod(rope_count) < rope_count - 2
    if is_far and holder is some(other) and other != goose and other.mate() != goose {
      expect after.holders[far] == other
    }
  }
}

test "saved ropes that break a rule aren't read" {
  saved = json.encode(rigged([(:agatha, 0), (:horace, 5), (:pip, 7)]))
  expect json.try_decode<Rigging>(saved) is not none
  expect json.try_decode<Rigging>(saved.replace("pip", "horace")) is none
  expect json.try_decode<Rigging>(saved.replace("barnaby", "wren")) is none
}

test "a pair that's moved off the first and last ropes leaves just those to the pair it unseats" {
  expect sketch(rigged([(:agatha, 11), (:clover, 5), (:agatha, 5)])) == "D....AB....C"
}

test "the same moves seat the geese alike, however far around the roof they're made" (
  moves: List<(Goose, Rope)>,
  turn: Rope,
) {
  plain = rigged(moves)
  turned = rigged(moves.map(((goose, rope)) => (goose, Rope((rope + turn) % rope_count))))
  for rope, holder in plain.holders { expect turned.holders[(rope + turn) % rope_count] == holder }
}

test given {
  "ABPCDMEFWGH.", :wren, 4   => "ABPWCDMEFGH."
  "ABPCDMEFWGH.", :horace, 3 => "ABHCDMEFWGP."
  "ABPCDMEFWGH.", :edith, 3  => "BPEFCDM.WGHA"
  "ABP.MEF.WG.H", :clover, 8 => "ABP.MEFCDWGH"
}

// The lowest `cost` wins: the ropes shifted in all, then whether the mate went counterclockwise,
// then the ropes shifted clockwise, negated.
data Seating { cost: (Int, Bool, Int), picture: Text }

// Every way to seat the others around a goose and its mate, in the order that they had.
fn seatings(before: Rigging, goose: Goose, rope: Int) -> List<Seating> {
  ropes = List.filled_by(12, i => i)
  others = ropes.filter(i => before.holders[i] is some(it) and it != goose and it.mate() != goose)
  var found = List<Seating>()
  for side in if goose.mate() is none { [0][..] } else { [1, 11][..] } {
    beside = (rope + side) % 12
    var empty = List.filled(12, Text("."))
    if goose.mate() is some(mate) { empty[beside] = mate.title[..1] }
    empty[rope] = goose.title[..1]
    for places in choices(ropes.filter(i => i != rope and i != beside), others.size) {
      for turn in 0..others.size {
        moves = List.filled_by(others.size, i => (others[i], places[(i + turn) % others.size]))
        if not keeps_pairs(before, moves) { continue }
        var letters = copy empty, total = 0, clockwise = 0
        for (from, to) in moves {
          letters[to] = before.holders[from]?.title[..1] else panic("nobody is there")
          steps = (to - from + 12) % 12
          total += min(steps, 12 - steps)
          if steps <= 6 { clockwise += steps }
        }

        found.push(Seating { cost: (total, side == 11, -clockwise), picture: letters.join("") })
      }
    }
  }

  found
}

fn choices(items: [Int], wanted: Int) -> List<List<Int>> {
  if wanted == 0 { return [[]] }
  if wanted > items.size { return [] }
  choices(items[1..], wanted - 1).map(rest => [items[0]] + rest) + choices(items[1..], wanted)
}

fn keeps_pairs(before: Rigging, moves: [(Int, Int)]) -> Bool {
  moves.all(((from, to)) => {
    mate = before.holders[from]?.mate() else return true
    before.holders[(from + 1) % 12] != mate or moves.has(((from + 1) % 12, (to + 1) % 12))
  })
}

fn is_of_pair(holder: Goose?, goose: Goose?) -> Bool {
  holder is not none and goose is not none and (holder == goose or holder?.mate() == goose)
}

// The ropes after a trade with the mate on the rope `beside`, if there is one. Only on the side
// that is tried first may a pair take an empty rope.
fn trade_with(before: Rigging, goose: Goose, rope: Int, beside: Int, is_first_try: Bool) -> Text? {
  was = before.holders
  from = was.find(goose) else 0
  left = [11, 0, 1]
    .map(step => (from + step) % 12)
    .filter(i => is_of_pair(was[i], goose) and i != rope and i != beside)
  in_way = [10, 11, 0, 1, 2]
    .filter_map(step => was[(rope + step) % 12])
    .filter(
      it => not is_of_pair(it, goose) and (is_of_pair(it, was[rope]) or is_of_pair(it, was[beside]))
    )

  var now = was.map(it => if is_of_pair(it, goose) or in_way.any(g => it == g) { none } else { it })
  now[beside] = goose.mate()
  now[rope] = goose
  for i, other in in_way {
    if i < left.size {
      now[left[i]] = other
    } else {
      last = try left.last()
      if not is_first_try or now[last] != other.mate() { return none }
      now[try [(last + 1) % 12, (last + 11) % 12].first_where(it => now[it] is none)] = other
    }
  }

  now.map(holder => Text(holder?.title[..1] else ".")).join("")
}

fn model_trade(before: Rigging, goose: Goose, rope: Int) -> Text? {
  if goose.mate() is none { return trade_with(before, goose, rope, rope, true) }
  was = before.holders
  sides = [(rope + 1) % 12, (rope + 11) % 12].sorted_by(
    i => (not is_of_pair(was[i], goose), not is_of_pair(was[i], was[rope]), was[i] is not none)
  )

  if trade_with(before, goose, rope, sides[0], true) is some(traded) { return traded }
  trade_with(before, goose, rope, sides[1], false)
}

// Whether a move is the trade that there is, or else the one best seating.
fn follows_the_rules(before: Rigging, goose: Goose, rope: Rope) -> Bool {
  var after = copy before
  after.seat_keeping_crew(goose, rope)
  if model_trade(before, goose, rope) is some(traded) { return sketch(after) == traded }
  all = seatings(before, goose, rope)
  least = all.map(seating => seating.cost).min()
  all.filter(seating => seating.cost == least).map(seating => seating.picture) == [sketch(after)]
}

test "a move is a trade, or else the best of all the ways to make room" (
  moves: List<(Goose, Rope)>,
  stood_down: List<Goose>,
  goose: Goose,
) {
  var rigging = drawn("ABPCDMEFWGH.")
  for (mover, rope) in moves { rigging.seat_keeping_crew(mover, rope) }
  for other in stood_down { rigging.release(other) }
  for rope in 0..rope_count { expect follows_the_rules(rigging, goose, rope) }
}

test "every move on a full roof is a trade, or else the best of all the ways to make room" {
  roof = drawn(each("ABPCDMEFWGH.", "ABCDPMEFWGH.", "BPMCD.WGEFHA"))
  expect follows_the_rules(roof, Goose.all[each(0..11)], each(0..12))
}

fn swapping(picture: Str, first: Int, second: Int) -> Text {
  drawn(picture).swapped(Swap { first: first - 1, second: second - 1 }).map(sketch) else "refused"
}

test "a swap may turn a pair around or take one across its mate, but never parts them" {
  expect swapping("ABPCD......H", 3, 12) == "ABHCD......P"
  expect swapping("ABPCD......H", 1, 2) == "BAPCD......H"
  expect swapping("ABPCD......H", 2, 12) == "AHPCD......B"
  expect swapping("ABPCD......H", 4, 6) == "ABP.DC.....H"
  expect swapping("ABPCD......H", 2, 3) == "refused"
  expect swapping("ABPCD......H", 1, 7) == "refused"
  expect swapping("ABCD........", 1, 3) == "refused"
}
