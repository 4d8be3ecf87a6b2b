// How the plan and the ropes are likely to turn out.
import icons { Icon }
import ./art/building
import ./game
import ./rules/advice
import ./rules/flight { Flight }
import ./rules/inspection
import ./rules/palace { Corner, safe_sag }
import ./rules/season { weeks }
import ./rules/training { rounded }
import ./words

// The gauge runs a little past the most that any flock can carry.
const gauge_pounds = 1200

pub view PlanOutlook() {
  live capacity = advice.flock_capacity(game.summer)
  live weight = game.season.palace(weeks).weight()
  live is_enough = @capacity >= @weight

  <div class="outlook">
    <p class="totals">
      <span>"The flock can carry " <b>"{@capacity.with_commas()} lb"</b></span>
      <span>"The palace will weigh " <b>"{@weight.with_commas()} lb"</b></span>
    </p>
    <div class="gauge" class.enough={@is_enough} aria-hidden="true">
      <div style.width="{min(100, @capacity * 100 / gauge_pounds)}%"></div>
      <i style.left="{@weight * 100 / gauge_pounds}%"></i>
    </div>
    <Advice>
      if advice.about_plan(game.summer).first() is some(concern) {
        {words.about_concern(concern)}
      } else if game.is_training_over {
        "The summer's over. All that's left is to give out the ropes."
      } else if @is_enough {
        "That's enough if the ropes share it well, and any more is a margin."
      } else {
        "That isn't enough yet. Try the rhythm that suits each bird's nature."
      }
    </Advice>
  </div>
}

pub view RopeOutlook(flight: Flight) {
  live told = inspection.told_in_advice(game.faults, flight.ground())

  <div class="outlook">
    <dl class="corners">
      for corner in Corner.all {
        degrees = flight.sag(corner)
        <div style.border-color={building.color_of(corner)}>
          <dt>
            {corner.title}" "
            <span class="muted">"{rounded(flight.palace.weight_at(corner))} lb"</span>
          </dt>
          <dd class.danger={degrees > safe_sag}>{words.about_sag(degrees)}</dd>
        </div>
      }
    </dl>
    <Advice>{words.about_ropes(@told, flight.ground(), game.pounds_to_come)}</Advice>
  </div>
}

// The box keeps its height whatever it says, so that nothing jumps about.
view Advice(children: view()) {
  <p class="advice"><Icon name={icons.feather}/><span>children()</span></p>
}
