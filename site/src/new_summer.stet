// The dialog that begins another summer.
import icons { Icon }
import widgets/dialog
import ./game
import ./rules/journey { Crown }
import ./rules/season { Residence, Season, weeks }
import ./words

pub view NewSummer(on.close) {
  <dialog.Dialog aria-label="A new summer" on.close={on.close()}>
    <h2>"Which palace shall We take?"</h2>
    <p class="muted">
      "A new summer deals new natures and weather, and replaces the one you're playing."
    </p>
    <div class="choices">
      for residence in Residence.all {
        <Choice
          residence={residence}
          on.choose={
            game.begin(residence)
            on.close()
          }
        />
      }
    </div>
    <footer>
      <button
        disabled={game.summer.passed == 0}
        on.click={
          game.return_to_june()
          on.close()
        }
      >
        "Replay this summer"
      </button>
      <button autofocus on.click={on.close()}>"Cancel"</button>
    </footer>
  </dialog.Dialog>
}

view Choice(residence: Residence, on.choose) {
  live best = game.honors.best.get(residence) else 0

  <button class="plain choice" id="choose-{residence.name}" on.click={on.choose()}>
    <b>"The {residence.title}"</b>
    <span class="crowns" role="img" aria-label="Your best: {@best.with_noun("crown", "crowns")}">
      for i in 0..Crown.all.size { <Icon name={icons.crown} class.won={i < @best}/> }
    </span>
    <small>
      "{Season(0, residence).palace(weeks).weight()} lb. {words.about_residence(residence)}"
    </small>
  </button>
}
