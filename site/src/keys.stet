// The keyboard's shortcuts.
import widgets/shortcuts { Command }
import ./game
import ./ropes
import ./rules/training { Outing }

pub type Order = pick(Outing) | undo | redo

pub live commands: List<Command<Order>> = Outing.all.map(brush_command) + [
  Command { id: Order.undo, label: "Undo", keys: "mod+z" },
  Command { id: Order.redo, label: "Redo", keys: "mod+shift+z" },
]

var listener = shortcuts.Listener()

fn brush_command(outing: Outing) -> Command<Order> {
  Command { id: Order.pick(outing), label: "Plan with {outing.title}", keys: "{Int(outing) + 1}" }
}

pub fn press(event: KeyEvent) {
  if event.key == "Escape" {
    game.cancel_stroke()
    ropes.clear_hand_and_status()
  }

  order = @listener.press(event, @commands) else return
  match order {
    :pick(outing) => if not game.is_training_over { game.pick_brush(outing) }
    :undo => game.undo()
    :redo => game.redo()
  }
}
