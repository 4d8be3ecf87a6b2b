// What the page says about things.
import ./rules/advice { Concern }
import ./rules/flight { Flight, Ground }
import ./rules/goose { Goose }
import ./rules/inspection { Fault }
import ./rules/journey { Entry, Event, Journey }
import ./rules/palace { Corner, souvenir_pounds }
import ./rules/plan
import ./rules/rigging { Rigging, Rope, Swap }
import ./rules/route
import ./rules/season { Residence, Whim }
import ./rules/training { Nature, Outing, Weather }

pub const months: List<Text> = ["June", "July", "August"]

pub const lost_save = "The saved summer couldn't be read, so this is a new one."

pub fn about_outing(outing: Outing) -> Text {
  match outing {
    :rest => "Tiredness fades quickly, and strength only a little."
    :nursery =>
      "For parents. A gosling fledges after {plan.weeks_to_fledge} weeks with one of them."
    :paddle | :laps | :haul =>
      "A steady bird gains {outing.gain} lb of strength and {outing.effort}% tiredness."
  }
}

pub fn about_weather(weather: Weather) -> Text {
  match weather {
    :fair => "Fair"
    :breezy => "Breezy: practice builds {weather.gain - 100}% more strength"
    :rainy => "Rainy: practice builds {100 - weather.gain}% less strength"
    :scorching => "Heatwave: outings are {weather.effort - 100}% more tiring"
  }
}

pub fn about_concern(concern: Concern) -> Text {
  match concern {
    :no_practice => "Pick an outing and drag across the calendar to plan it. Leave time to rest."
    :needs_care(gosling, weeks) => "{gosling.title} needs {weeks.with_noun("more week", "more weeks")} with a parent in the nursery to fledge."
    :starts_tired(goose) => "{goose.title} will set out tired. Plan more rest at the end of August."
    :wasted_week(goose, week) =>
      "{goose.title} will start week {week + 1} overtired, and get only a fifth of the good of it."
    :idle(goose) => "{goose.title} has no practice planned."
  }
}

pub fn about_whim(whim: Whim) -> Text {
  remark = match whim {
    :music => "We have taken up the piano."
    :bathing => "We cannot be expected to winter without Our bath."
  }

  "“{remark}” The palace is {whim.piece.pounds} lb heavier."
}

pub fn about_nature(nature: Nature) -> Text {
  character = match nature {
    :steady => "Takes things as they come."
    :fiery => "Learns fast and tires fast, so give hard weeks a rest between them."
    :springy => "Bounces back and soon forgets, so save the hard work for late."
    :dogged => "Slow to tire and slow to recover, so work early and rest long."
    :veteran => "Strong already, with little left to learn. Mostly wants a long sit down."
    :young => "Small, but a very quick learner once out of the nest."
  }

  "{character} Each week, {nature.recovers}% of its tiredness fades, and {nature.forgets}% of the strength it has earned."
}

pub fn about_family(goose: Goose) -> Text {
  if goose.mate() is some(mate) { return "{mate.title}'s mate" }
  (mother, father) = goose.parents() else return "Single, thank you"
  "{mother.title} and {father.title}'s gosling"
}

pub fn about_ropes(told: [Fault], ground: Ground, pounds_to_come: Int) -> Text {
  if not told.is_empty() {
    return told.map(fault => about_fault(fault, ground)).join(" ")
  }

  if pounds_to_come > 0 {
    return "This would hold, but the Queen has {pounds_to_come} lb of furniture still to move in."
  }

  praise = "The palace hangs well, and in still air every goose would last."
  match ground {
    :lawn => "{praise} Expect two squalls."
    :halt => praise
  }
}

pub fn about_fault(fault: Fault, ground: Ground) -> Text {
  match fault {
    :no_crew => "No goose that can fly has a rope yet."
    :too_heavy(some(goose)) =>
      "{about_fault(:too_heavy(none), ground)} {about_fault(:unused(goose), ground)}"
    :too_heavy(none) if ground == :halt =>
      "These geese can't lift the palace, so the flight would end here."
    :too_heavy(none) => "These geese can't even lift the palace off the lawn."
    :unused(goose) => "{goose.title} has no rope."
    :weak_corner(corner, degrees) => "The {corner.title} corner sags {degrees}°, so the furniture will slide. It needs stronger geese."
    :overloaded(goose, league) =>
      "{goose.title} has too much to carry, and at this load would be spent by league {league}."
    :risky_corner(corner, degrees) => "The {corner.title} corner sags {degrees}°. That holds in still air, but a squall could tip it."
  }
}

pub fn about_sag(degrees: Int) -> Text {
  if degrees == 0 { "level" } else if degrees > 0 { "{degrees}° low" } else { "{-degrees}° high" }
}

pub fn about_rope(rope: Rope) -> Text {
  nearest = Corner.all[(rope + 1) / 3 % 4]
  "{if rope % 3 == 0 { "on" } else { "beside" }} the {nearest.title} tower"
}

pub fn about_loads(flight: Flight, pounds_to_come: Int) -> Text {
  if flight.ground() == :halt {
    leagues = route.length - flight.league
    return "Its load, of the most that it can carry for the last {leagues} leagues"
  }

  which = if pounds_to_come == 0 {
    "on the day"
  } else {
    "without the {pounds_to_come} lb of furniture to come"
  }

  "Its load {which}, of the most that it can carry all the way"
}

pub fn about_holding(held: Goose?) -> Text {
  goose = held else return "Drag a goose to a rope, or click one and then the other."
  mate = goose.mate() else return "Choose a rope for {goose.title}."
  "Choose a rope for {goose.title}. {mate.title} insists on the next one."
}

pub fn about_swap(before: Rigging, swap: Swap) -> Text {
  match (before.holders[swap.first], before.holders[swap.second]) {
    (some(one), some(other)) => "{one.title} and {other.title} trade ropes."
    (some(goose), none) => "{goose.title} moves to rope {swap.second + 1}."
    (none, some(goose)) => "{goose.title} moves to rope {swap.first + 1}."
    (none, none) => panic("a swap of two empty ropes steadies nothing")
  }
}

pub fn about_halting() -> Text {
  "A halt rests the geese, puts the furniture back and lets you change the ropes. It costs the third crown, and the Queen will buy {souvenir_pounds} lb of souvenirs."
}

pub fn about_squall(ahead: route.Squall?) -> Text {
  squall = ahead else return "No squall is ahead."
  "A squall is ahead at league {squall.start}, on the {squall.corner.title} corner."
}

pub fn about_event(event: Event) -> Text {
  match event {
    :enters(region) => "Over {region.title}."
    :squall(corner) => "A squall leans on the {corner.title} corner."
    :slides(piece, corner) => "The {piece.title} slides toward the {corner.title} corner."
    :drops_out(goose) => "{goose.title} is spent, and lets go."
    :follows(goose, mate) => "{goose.title} follows {mate.title}."
    :halts =>
      "The palace halts. The geese rest, and the Queen buys {souvenir_pounds} lb of souvenirs."
    :lifts_off(pounds, geese) =>
      "The palace lifts off: {pounds.with_commas()} lb, hanging from {count_of(geese)}."
    :stays_down(geese) => "With {count_of(geese)} on the ropes, the palace doesn't budge."
  }
}

fn count_of(geese: Int) -> Text { geese.with_noun("goose", "geese") }

// What a goose is doing. `next_parting` is its first since the palace last took off.
pub fn about_part(flight: Flight, goose: Goose, next_parting: Entry?) -> Text {
  if flight.rigging.rope_of(goose) is some(rope) { return "On rope {rope + 1}" }
  if next_parting is some(parting) and parting.league <= flight.league {
    "{if parting.event is :follows(_, _) { "Followed" } else { "Spent" }} at {parting.league}"
  } else {
    "Riding indoors"
  }
}

pub fn about_ending(journey: Journey) -> Text {
  leagues = journey.leagues()
  if leagues == 0 { return "Still on the lawn" }
  if journey.has_won(:arrival) { return "The palace has arrived" }
  "Down after {leagues.with_noun("league", "leagues")}"
}

pub fn queens_remark(journey: Journey) -> Str {
  if journey.leagues() == 0 { return "The south looks remarkably like home." }
  if journey.choice_at(journey.leagues()) is :took_off(_) {
    return "We stopped for souvenirs, Keeper. We had not meant to stay."
  }

  if not journey.has_won(:arrival) { return remark_on_landing(route.region_at(journey.leagues())) }
  if journey.end().palace.halts > 0 { return remark_on_halting(journey.has_won(:poise)) }
  match (journey.has_won(:poise), journey.has_won(:fellowship)) {
    (true, true) => "Have We left yet? Oh. Arise, Keeper, and have an orange."
    (true, false) => "Not a drop spilled. But We do like to see every goose at its rope."
    (false, true) => "Splendid birds. Now kindly find out where the tea has gone."
    (false, false) => "We have arrived, and so, in a heap, has the furniture."
  }
}

table remark_on_halting(has_poise: Bool) -> Str {
  true  => "Not a drop spilled, and such charming souvenirs. Next year, though, nonstop."
  false => "How wise to stop for souvenirs. They can replace what was broken."
}

table remark_on_landing(region: route.Region) -> Str {
  :meadows => "We can still see Our own apple tree."
  :forest  => "There is a squirrel in the throne room."
  :peaks   => "We asked for somewhere warm."
  :sea     => "It is fortunate for you that the palace floats."
  :groves  => "So near that We can smell the marmalade."
}

pub table about_residence(residence: Residence) -> Str {
  :lodge    => "A sensible plan and level ropes will do it."
  :pavilion => "Every bird needs a plan of its own."
  :folly    => "It takes a fine plan, and finer ropes."
}
