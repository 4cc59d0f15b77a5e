// The keys that the page answers to.
import widgets/menus
import widgets/shortcuts { Command }
import ./century { Climate }
import ./play

pub type Order =
  | choose(Climate)
  | undo
  | redo
  | start_over
  | hint
  | earlier
  | later
  | first
  | now
  | insert
  | remove

pub const shortcut_list: List<Command<Order>> = [
  Command { id: :choose(:snowy), label: "A snowy century", keys: "1" },
  Command { id: :choose(:mild), label: "A mild century", keys: "2" },
  Command { id: :choose(:warm), label: "A warm century", keys: "3" },
  Command { id: :undo, label: "Undo", keys: "z" },
  Command { id: :redo, label: "Redo", keys: "y" },
  Command { id: :start_over, label: "Start over", keys: "r" },
  Command { id: :hint, label: "Hint", keys: "h" },
  Command { id: :earlier, label: "A century earlier", keys: "left" },
  Command { id: :later, label: "A century later", keys: "right" },
  Command { id: :first, label: "The first century", keys: "home" },
  Command { id: :now, label: "Now", keys: "end" },
  Command { id: :insert, label: "Insert a century", keys: "i" },
  Command { id: :remove, label: "Remove a century", keys: "delete" },
]

pub fn obey(order: Order) {
  match order {
    :choose(climate) => play.choose(climate)
    :undo => play.step_back()
    :redo => play.step_forward()
    :start_over => play.start_over()
    :hint => play.ask_for_hint()
    :earlier => play.look_at(play.moment - 1)
    :later => play.look_at(play.moment + 1)
    :first => play.look_at(0)
    :now => play.look_at(play.chronicle.end())
    :insert => if play.is_looking_back { menus.open_menu("insert") }
    :remove => play.remove()
  }
}
