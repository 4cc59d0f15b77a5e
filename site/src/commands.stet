// The keys that the page answers to.
import widgets/shortcuts { Command }
import ./century { Climate }
import ./play

pub type Order = choose(Climate) | undo | redo | start_over | hint

pub const shortcut_list: List<Command<Order>> = [
  Command { id: :choose(:snowy), label: "A snowy century", keys: "1" },
  Command { id: :choose(:mild), label: "A mild century", keys: "2" },
  Command { id: :choose(:warm), label: "A warm century", keys: "3" },
  Command { id: :undo, label: "Undo", keys: "z" },
  Command { id: :redo, label: "Redo", keys: "y" },
  Command { id: :start_over, label: "Start over", keys: "r" },
  Command { id: :hint, label: "Hint", keys: "h" },
]

pub fn obey(order: Order) {
  match order {
    :choose(climate) => play.choose(climate)
    :undo => play.step_back()
    :redo => play.step_forward()
    :start_over => play.start_over()
    :hint => play.ask_for_hint()
  }
}
