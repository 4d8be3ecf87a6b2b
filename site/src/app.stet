// A game in which the royal goose keeper trains a flock to carry a palace south.
import icons { Icon }
import widgets/toasts
import widgets/tooltips
import ./calendar { Brushes, Calendar }
import ./game
import ./masthead { Masthead }
import ./outlook { PlanOutlook }
import ./profile { Profile }
import ./rules/plan { Plan }
import ./rules/season { weeks }
import ./stage { Stage }

view Page() {
  <div class="page" on.keydown.escape={game.cancel_stroke()}>
    <Masthead/>
    <main>
      <div class="scene"><Stage><Letter/></Stage><Profile goose={game.chosen}/></div>
      <section class="desk sheet">
        <UndoButtons/>
        <Brushes/>
        <Calendar/>
        <PlanOutlook/>
      </section>
    </main>
    <toasts.ToastList/>
    <tooltips.Tooltips/>
  </div>
}

view UndoButtons() {
  <div class="row undo">
    <button
      class="ghost icon small"
      aria-label="Undo"
      data-tip="Undo"
      disabled={not game.can_undo}
      on.click={game.undo()}
    >
      <Icon name={icons.undo_2}/>
    </button>
    <button
      class="ghost icon small"
      aria-label="Redo"
      data-tip="Redo"
      disabled={not game.can_redo}
      on.click={game.redo()}
    >
      <Icon name={icons.redo_2}/>
    </button>
  </div>
}

// The Queen's orders, which lie on the picture until the keeper has begun.
view Letter() {
  if game.summer.passed == 0 and game.summer.plan == Plan {} {
    <blockquote class="letter">
      <p>
        "Keeper, We fly south in {weeks} weeks, and We are taking the palace. See that the geese are "
        "strong, that they are rested, and that the tea stays on the trolley."
      </p>
      <footer>"The Queen"</footer>
    </blockquote>
  }
}
