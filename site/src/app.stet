// A game in which the royal goose keeper trains a flock to carry a palace south.
import icons { Icon }
import widgets/tooltips
import ./calendar { Brushes, Calendar }
import ./game
import ./stage { Stage }

view Page() {
  <div class="page" on.keydown.escape={game.cancel_stroke()}>
    <header class="masthead">
      <h1>"Geese for the Palace"</h1>
    </header>
    <main>
      <div class="scene"><Stage/></div>
      <section class="desk sheet">
        <UndoButtons/>
        <Brushes/>
        <Calendar/>
      </section>
    </main>
    <tooltips.Tooltips/>
  </div>
}

view UndoButtons() {
  <div class="row undo">
    <button
      class="ghost icon small"
      aria-label="Undo"
      data-tip="Undo"
      disabled={not game.can_undo}
      on.click={game.undo()}
    >
      <Icon name={icons.undo_2}/>
    </button>
    <button
      class="ghost icon small"
      aria-label="Redo"
      data-tip="Redo"
      disabled={not game.can_redo}
      on.click={game.redo()}
    >
      <Icon name={icons.redo_2}/>
    </button>
  </div>
}
