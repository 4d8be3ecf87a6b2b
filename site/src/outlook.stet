// How the plan is likely to turn out.
import icons { Icon }
import ./game
import ./rules/advice { Concern }
import ./rules/season { weeks }
import ./words

// The gauge runs a little past the most that any flock can carry.
const gauge_pounds = 1200

pub view PlanOutlook() {
  live capacity = advice.flock_capacity(game.summer)
  live weight = game.season.palace(weeks).weight()
  live is_enough = @capacity >= @weight

  <div class="outlook">
    <p class="totals">
      <span>"The flock can carry " <b>"{@capacity.with_commas()} lb"</b></span>
      <span>"The palace will weigh " <b>"{@weight.with_commas()} lb"</b></span>
    </p>
    <div class="gauge" class.enough={@is_enough} aria-hidden="true">
      <div style.width="{min(100, @capacity * 100 / gauge_pounds)}%"></div>
      <i style.left="{@weight * 100 / gauge_pounds}%"></i>
    </div>
    <Advice
      concerns={advice.about_plan(game.summer)}
      otherwise={
        if @is_enough {
          "That's enough if the ropes share it well, and any more is a margin."
        } else {
          "That isn't enough yet. Try the rhythm that suits each bird's nature."
        }
      }
    />
  </div>
}

// Shows the most pressing concern, in a box that keeps its height so that nothing jumps about.
view Advice(concerns: [Concern], otherwise: Str) {
  <p class="advice">
    <Icon name={icons.feather}/>
    <span>
      {concerns.first().map(concern => words.about_concern(concern)) else Text(otherwise)}
    </span>
  </p>
}
