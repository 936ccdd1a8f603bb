// The keyboard's shortcuts. The arrow keys belong to what has the focus, in scene/steering.stet.
import widgets/shortcuts { Command, Listener }
import ./address
import ./baking
import ./cutting
import ./game
import ./lifting
import ./puzzle
import ./scene/steering { focus_cut }

pub type Order = add_cut | go_on | undo | redo | dots | hint | cancel

pub const commands: List<Command<Order>> = [
  Command { id: :add_cut, label: "Cut between two villagers", keys: "c" },
  Command { id: :go_on, label: "Stand up, or carry on", keys: "s" },
  Command { id: :undo, label: "Undo", keys: "mod+z" },
  Command { id: :redo, label: "Redo", keys: "mod+shift+z" },
  Command { id: :dots, label: "Show or hide the dots", keys: "d" },
  Command { id: :hint, label: "Show a hint", keys: "h" },
  Command { id: :cancel, label: "Abandon a drag", keys: "escape" },
]

pub type KitchenOrder = halve | undo | redo | cancel

pub const kitchen_commands: List<Command<KitchenOrder>> = [
  Command { id: :halve, label: "Cut the largest piece in two", keys: "c" },
  Command { id: :undo, label: "Undo", keys: "mod+z" },
  Command { id: :redo, label: "Redo", keys: "mod+shift+z" },
  Command { id: :cancel, label: "Abandon a drag", keys: "escape" },
]

var listener = Listener()

pub fn press(event: KeyEvent) {
  if address.is_kitchen { press_in_kitchen(event) } else { press_in_game(event) }
}

fn press_in_kitchen(event: KeyEvent) {
  if event.in_text_field { return }
  order = @listener.press(event, kitchen_commands) else return
  if event.repeat and order is not :undo | :redo { return }
  match order {
    :halve => baking.make_unaimed(none)
    :undo => baking.make(:knife(:undo))
    :redo => baking.make(:knife(:redo))
    :cancel => baking.pointer.cancel()
  }
}

fn press_in_game(event: KeyEvent) {
  order = @listener.press(event, commands) else return

  // The cuts are fixed while the bearers stand, and a held key mustn't use up hints or crumbs.
  if lifting.is_standing and order != :go_on { return }
  if event.repeat and order is not :undo | :redo { return }
  match order {
    :add_cut => add_cut()
    :go_on => game.go_on()
    :undo => cutting.make(:undo)
    :redo => cutting.make(:redo)
    :dots => puzzle.want_dots(not puzzle.wants_dots)
    :hint => puzzle.show_hint()
    :cancel => cutting.pointer.cancel()
  }
}

fn add_cut() {
  if cutting.make(:add_cut) { focus_cut(cutting.slices.cuts.size - 1) }
}
