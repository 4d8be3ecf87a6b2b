// The summers, flights and ropes that several files' tests start from.
import json
import ./flight { Flight }
import ./goose { Goose }
import ./keeper
import ./palace { Palace }
import ./rigging { Rigging }
import ./season { Residence, Week }
import ./summer { Block, Cell, Summer }
import ./training { Bird }

pub fn weeks_of(goose: Goose, from: Week, to: Week) -> Block {
  Block { from: Cell { goose, week: from }, to: Cell { goose, week: to } }
}

// The choice and the halt are at league 40, and the verdict comes of flying nonstop.
pub type Milestone = lawn | choice | halt | verdict

// Takes a summer on from departure day.
pub fn taken_to(take summer: Summer, milestone: Milestone) -> Summer {
  if milestone == :verdict { return keeper.flown_nonstop(summer) }
  if milestone != :lawn { summer.leave() }
  if milestone == :halt { summer.halt(:foothills) }
  summer
}

// What a test's title calls "summer 4" is `plain(4)`. Its ropes are "ABPCDMEFWGH.".
pub fn plain(seed: u32, at: Milestone = :lawn, residence: Residence = :lodge) -> Summer {
  taken_to(keeper.plainly_kept(seed, residence), at)
}

// Wren never fledges, and Horace sets out with no rope.
pub fn halted_without_wren() -> Summer {
  var summer = plain(105)
  summer.return_to_june()
  summer.paint(weeks_of(:edith, 0, 0), :rest)
  summer.give_rope(:gertrude, 9)
  summer.give_rope(:pip, 11)
  summer.stand_down(:horace)
  for _ in 0..12 { summer.pass_week() }
  taken_to(summer, :halt)
}

// Every goose can lift 100 lb. The ropes go Agatha, Barnaby, Pip and so on, and the last is empty.
pub fn full_crew(shell: u16) -> Flight {
  var rigging = Rigging()
  for rope, goose in Goose.all { rigging.seat_by_unseating(goose, rope) }
  flock = List.filled(11, Bird { nature: :steady, earned: 28_000 })
  Flight { flock, rigging, palace: Palace(shell) }
}

// The picture has one letter for each rope: its holder's initial, or a dot.
pub fn drawn(picture: Str) -> Rigging {
  holders = List.filled_by(12, rope => Goose.all.first_where(it => it.title[0] == picture[rope]))
  json.decode<Rigging>(`{"holders":` + json.encode(holders) + "}")
}
