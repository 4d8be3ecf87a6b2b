import json

// One letter for each rope: its holder's initial, or a dot.
fn sketch(rigging: Rigging) -> Text {
  rigging.holders.map(holder => Text(holder?.title[..1] else ".")).join("")
}

fn rigged(moves: [(Goose, Rope)]) -> Rigging {
  var rigging = Rigging()
  for (goose, rope) in moves { rigging.trade(goose, rope) }
  rigging
}

test "a mate takes the next rope, even around the first corner" {
  expect sketch(rigged([(:agatha, 3)])) == "...AB......."
  expect sketch(rigged([(:agatha, 11)])) == "B..........A"
}

test "a mate takes the other side if that saves unseating someone" {
  expect sketch(rigged([(:horace, 4), (:agatha, 3)])) == "..BAH......."
}

test "a goose that's put on its mate's rope swaps with it" {
  expect sketch(rigged([(:agatha, 3), (:agatha, 4)])) == "...BA......."
}

test "unseating one of a pair unseats both" {
  expect sketch(rigged([(:agatha, 3), (:horace, 4)])) == "....H......."
}

test "geese and pairs trade places" {
  expect sketch(rigged([(:horace, 0), (:pip, 5), (:horace, 5)])) == "P....H......"
  expect sketch(rigged([(:agatha, 0), (:clover, 5), (:agatha, 5)])) == "CD...AB....."
  expect sketch(rigged([(:agatha, 0), (:pip, 5), (:horace, 6), (:moss, 4), (:agatha, 5)]))
    == "PH..MAB....."
}

test "a move gives the goose its rope, and leaves alone whoever is far from it" (
  moves: List<(Goose, Rope)>,
  goose: Goose,
  rope: Rope,
) {
  before = rigged(moves)
  after = rigged(moves + [(goose, rope)])
  expect after.holders[rope] == goose
  for far, holder in before.holders {
    is_far = 2 < (far - rope).floor_mod(rope_count) < rope_count - 2
    if is_far and holder is some(other) and other != goose and other.mate() != goose {
      expect after.holders[far] == other
    }
  }
}

test "saved ropes that break a rule aren't read" {
  saved = json.encode(rigged([(:agatha, 0), (:horace, 5), (:pip, 7)]))
  expect json.try_decode<Rigging>(saved) is not none
  expect json.try_decode<Rigging>(saved.replace("pip", "horace")) is none
  expect json.try_decode<Rigging>(saved.replace("barnaby", "wren")) is none
}

test "a pair that's moved off the first and last ropes leaves just those to the pair it unseats" {
  expect sketch(rigged([(:agatha, 11), (:clover, 5), (:agatha, 5)])) == "D....AB....C"
}

test "the same moves seat the geese alike, however far around the roof they're made" (
  moves: List<(Goose, Rope)>,
  turn: Rope,
) {
  plain = rigged(moves)
  turned = rigged(moves.map(((goose, rope)) => (goose, Rope((rope + turn) % rope_count))))
  for rope, holder in plain.holders { expect turned.holders[(rope + turn) % rope_count] == holder }
}
