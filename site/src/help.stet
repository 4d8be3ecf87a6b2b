// The keeper's handbook.
import widgets/dialog
import widgets/shortcuts
import ./keys
import ./rules/flight
import ./rules/palace
import ./rules/plan
import ./rules/route { LandingPlace }
import ./rules/training { fine }

pub view Help(on.close) {
  <dialog.Dialog class="handbook" aria-label="How to play" on.close={on.close()}>
    <h2 tabindex="-1" autofocus>"The keeper's handbook"</h2>
    <h3>"Outings"</h3>
    <ul>
      <li>
        "Practice builds strength slowly and tiredness quickly. Tiredness fades first, so work the geese early and rest them late. Each nature has its own best rhythm."
      </li>
      <li>
        "A bird that starts a week over {training.overtired / fine}% tired gains only a fifth as much. The calendar marks those weeks with a red “!”."
      </li>
      <li>"Mates tire a fifth less when they share an outing."</li>
      <li>
        "A gosling fledges after {plan.weeks_to_fledge} weeks with either parent in the nursery, and can then practice too."
      </li>
      <li>
        "Weather that's too far off to forecast is counted as fair, so look over the plan as the weeks pass."
      </li>
    </ul>
    <h3>"Ropes"</h3>
    <ul>
      <li>"Each rope takes one goose, and mates only fly on neighboring ropes."</li>
      <li>
        "Giving a goose a rope never costs another its own. If those in the way all fit in the ropes that were left, with its mate on either side, they take those ropes in their clockwise order, and nobody else moves. They also trade if only the second of a pair is left over, and there's an empty rope for it beside its mate. Otherwise the others shift along as little as they must."
      </li>
      <li>
        "A corner's weight goes mostly to the ropes nearest it, and a stronger goose takes a larger share. If a corner hangs more than {palace.safe_sag}° low, furniture slides toward it, which makes it heavier still. A piece has only slid once it has moved to another tile."
      </li>
      <li>
        "While a corner is more than {palace.safe_sag}° low, “Steady the palace” makes the one swap of two ropes that leaves the lowest corner least low, if any would help. It never parts mates, and doesn't look at tiredness or squalls ahead, so the fine work is still yours. It works at a halt too."
      </li>
    </ul>
    <h3>"The flight"</h3>
    <ul>
      <li>
        "A goose lets go when it's 100% tired, and its mate follows. The rest take up all of their load. Nobody lets go in the last league, so a goose that's spent there has flown the whole way."
      </li>
      <li>
        "Two squalls are on the way. Each is tiring, and pushes a corner {route.squall_degrees}° lower."
      </li>
      <li>
        "The palace comes down once the strength on the ropes is under {flight.least_lift}% of its weight."
      </li>
    </ul>
    <h3>"Halts"</h3>
    <ul>
      <li>
        "Leagues {LandingPlace.foothills.league}, {LandingPlace.shore.league} and {LandingPlace.harbor.league} are landing places. At each, the flight waits for you to halt or fly on, until you've made {route.most_halts} halts."
      </li>
      <li>
        "At a halt each goose sheds half as much tiredness as in a week of rest, and those that let go catch up, without ropes. The furniture is put back, but what slid still counts as having slid."
      </li>
      <li>
        "Give out the ropes as on departure day, to any goose that has fledged. What it can carry counts only the leagues that remain, with no further halt. If you take off with too little strength, the flight ends there."
      </li>
      <li>
        "The Queen buys {palace.souvenir_pounds} lb of souvenirs each time, which hang equally from the corners and never slide. Any halt forfeits the third crown, which is for flying nonstop with all eleven geese."
      </li>
    </ul>
    <h3>"Saving"</h3>
    <ul>
      <li>
        "The summer is saved in this browser from your first move. If it can't be read, the page says so and deals a new one, and your best crowns are kept."
      </li>
      <li>
        "Your choices on the way are saved too, until you change the ropes or replay from June. A flight's crowns count toward your best once its last choice is settled."
      </li>
    </ul>
    <h3>"Keys"</h3>
    <shortcuts.Sheet commands={keys.commands}/>
    <footer><button class="primary" on.click={on.close()}>"Close"</button></footer>
  </dialog.Dialog>
}
