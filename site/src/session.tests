// A plain model of one page's centuries, with its Undo and Redo, for the tests to compare it with.
import test_tabs { BrowserTab }
import ./century { Climate }

pub type Move = century(Climate) | undo | redo | start_over | reload

// The centuries on show, and those that Undo and Redo lead to.
pub data Session {
  behind: List<List<Climate>> = [],
  climates: List<Climate> = [],
  ahead: List<List<Climate>> = [],
}

pub fn Session.go_to(edit self, take climates: List<Climate>) {
  if climates == @climates { return }
  @behind.push(replace(edit @climates, climates))
  @ahead = []
}

pub fn Session.make(edit self, move: Move, is_won: Bool) {
  match move {
    :century(climate) => if not is_won { @go_to(@climates + [climate]) }
    :undo => if @behind.pop() is some(earlier) { @ahead.push(replace(edit @climates, earlier)) }
    :redo => if @ahead.pop() is some(later) { @behind.push(replace(edit @climates, later)) }
    :start_over => @go_to([])
    :reload => {
      @behind = List.filled_by(@climates.size, size => @climates[..size].list())
      @ahead = []
    }
  }
}

pub fn make_in(tab: BrowserTab, move: Move) {
  match move {
    :century(climate) => tab.press("{Int(climate) + 1}")
    :undo => tab.press("z")
    :redo => tab.press("y")
    :start_over => tab.press("r")
    :reload => tab.reload()
  }
}
