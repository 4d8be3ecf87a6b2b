// How each goose is faring, and at the end what the Queen makes of it.
import fields
import icons { Icon }
import extra/data_table
import ./art/legs { Leg }
import ./game
import ./halt { Offer }
import ./playback
import ./rules/flight { Flight }
import ./rules/goose { Goose }
import ./rules/journey { Crown, Journey }
import ./rules/palace
import ./rules/training
import ./symbols { Portrait }
import ./words

pub view Report(journey: Journey) {
  <section class="desk sheet">
    if playback.stop is some(place) { <Offer flight={journey.end()} place={place}/> }
    if playback.is_finished {
      <Verdict journey={journey}/>
    } else {
      <Gauges flight={playback.leg.flight_at(journey, playback.league)}/>
    }
    <Crew journey={journey}/>
  </section>
}

view Gauges(flight: Flight) {
  live low = flight.lowest_corner()

  <dl class="gauges">
    <div><dt>"Pulling"</dt><dd>{flight.rigging.crew().size.with_noun("goose", "geese")}</dd></div>
    <div><dt>"Carrying"</dt><dd>"{flight.loads().sum().with_commas()} lb"</dd></div>
    <div>
      <dt>"{@low.title} corner"</dt>
      <dd class.danger={flight.sag(@low) > palace.safe_sag}>{words.about_sag(flight.sag(@low))}</dd>
    </div>
  </dl>
}

view Verdict(journey: Journey) {
  <div class="verdict">
    <h2 role="status">{words.about_ending(journey)}</h2>
    <p>"“{words.queens_remark(journey)}”"</p>
    <ul>
      for crown in Crown.all {
        <li class.won={journey.has_won(crown)}>
          <Icon name={icons.crown}/>
          <span class="sr-only">
            if journey.has_won(crown) { "Won: " } else { "Not won: " }
          </span>
          {crown.title}
        </li>
      }
    </ul>
    <div class="row">
      <button on.click={game.return_to_ropes()}>"Change the ropes"</button>
      <button on.click={game.return_to_june()}>"Replay from June"</button>
    </div>
  </div>
}

pub data CrewRow { goose: Goose, load: Int, tired: Int, doing: Text }
pub CrewRow is fields.Fields

fn crew_row(journey: Journey, leg: Leg, league: Int, goose: Goose) -> CrewRow {
  flight = leg.flight_at(journey, league)
  CrewRow {
    goose,
    load: flight.load_of(goose),
    tired: flight.bird(goose).tiredness / training.fine,
    doing: words.about_part(flight, goose, journey.parting(goose, since: leg.from)),
  }
}

view Crew(journey: Journey) {
  live columns = [
    data_table.column("goose", "Goose", sortable: false),
    data_table.column("load", "Load", numeric: true),
    data_table.column("tired", "Tired"),
    data_table.column("doing", "Doing", sortable: false),
  ]
  live rows = Goose.all.map(goose => crew_row(journey, playback.leg, playback.league, goose))
  live table = data_table.table(@rows, row => row.goose.name, @columns)

  <data_table.Table table={@table} label="The flock" cards={false} class="crew">
    view cell(row, field) {
      match field {
        "goose" => <b class="cell"><Portrait goose={row.goose}/>{row.goose.title}</b>
        "load" => "{row.load} lb"
        "tired" => <span class="cell">
          <span class="bar"><i class.high={row.tired > 85} style.width="{row.tired}%"></i></span>
          <span class="percent">"{row.tired}%"</span>
        </span>
        else => "{row.doing}"
      }
    }
  </data_table.Table>
}
