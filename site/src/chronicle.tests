import random
import test_tabs { css }
import ./campaign { levels }
import ./level { Level }
import ./model { model_after, wins_in }
import ./playing { games_saved_in, letters_of, open_game, records_saved_in, timeline_in }

type Deed = add(Climate) | revise(Revision) | look(u8) | undo | redo | start_over | reload

// The model keeps both sides of every step whole, and counts those that are done.
data View { run: List<Climate> = [], moment: Int = 0 }
data Diary { level: Level, now: View = View {}, steps: List<(View, View)> = [], done: Int = 0 }

fn Diary.step(edit self, run: List<Climate>, moment: Int) {
  var next = View { run, moment }
  for size in reverse 0..=run.size {
    if wins_in(@level, run[..size]) { next = View { run: run[..size], moment: size } }
  }

  @steps.truncate(@done)
  @steps.push((@now, next))
  @done += 1
  @now = next
}

fn Diary.carry_out(edit self, deed: Deed) {
  View { run, moment } = copy @now
  match deed {
    :add(climate) => if not wins_in(@level, run) { @step(run + [climate], run.size + 1) }
    :revise(:replace(climate)) => @step(run[..moment] + [climate] + run[moment + 1..], moment + 1)
    :revise(:insert(climate)) => @step(run[..moment] + [climate] + run[moment..], moment + 1)
    :revise(:remove) => @step(run[..moment] + run[moment + 1..], moment)
    :look(number) => @now.moment = number % (run.size + 1)
    :undo => if @done > 0 {
      @done -= 1
      @now = @steps[@done].0
    }
    :redo => if @done < @steps.size {
      @now = @steps[@done].1
      @done += 1
    }
    :start_over => @step([], 0)
    :reload => {
      self = Diary { level: @level }
      for played in 1..=run.size { @step(run[..played], played) }
    }
  }
}

fn carry_out(edit chronicle: Chronicle, deed: Deed) {
  match deed {
    :add(climate) => chronicle.add(climate)
    :revise(revision) => chronicle.revise(revision)
    :look(number) => chronicle.look_at(number % (chronicle.end() + 1))
    :undo => _ = chronicle.undo()
    :redo => _ = chronicle.redo()
    :start_over => chronicle.start_over()
    :reload => chronicle = Chronicle(chronicle.version.game.puzzle, chronicle.version.game.climates)
  }
}

test "looks, edits, Undo and Redo leave the centuries and the moment where a model has them" (
  valley: u8,
  seed: u16,
) {
  level = levels[valley % 4]
  var chronicle = Chronicle(level.puzzle(), []), diary = Diary { level }, rng = random.new(seed)
  for _ in 0..80 {
    climate = Climate.all[rng.below(3)]
    deed: Deed = match rng.below(20) {
      0..=8 if diary.now.moment == diary.now.run.size => :add(climate)
      0..=8 => :revise([Revision.replace(climate), :insert(climate), :remove][rng.below(3)])
      9..=13 => :look(u8(rng.below(256)))
      14..=16 => :undo
      17 | 18 => :redo
      else => [Deed.start_over, :reload][rng.below(2)]
    }

    carry_out(edit chronicle, deed)
    diary.carry_out(deed)
    expect View { run: chronicle.version.game.climates, moment: chronicle.moment } == diary.now
    expect chronicle.history.can_undo() == (diary.done > 0)
    expect chronicle.history.can_redo() == (diary.done < diary.steps.size)

    (shown, model) =
      (chronicle.shown().glacier, model_after(diary.level, diary.now.run[..diary.now.moment]))
    expect shown.ice == model.ice() and shown.boulders == model.boulders()
    expect shown.snowfall == model.snowfall and shown.melt == model.melt
  }
}

test "Undo goes back 1,000 steps and no further, and Redo brings them all back" {
  set_time_limit(120s)
  var chronicle = Chronicle(levels[1].puzzle(), List.filled(1003, Climate.warm)), undone = 0
  while chronicle.undo() { undone += 1 }
  expect undone == 1000 and chronicle.version.game.climates == List.filled(3, Climate.warm)
  while chronicle.redo() { undone -= 1 }
  expect undone == 0 and chronicle.version.game.climates == List.filled(1003, Climate.warm)
}

// What some keys should do, by the rules in README.md.
fn View.deed_for(self, keys: Str) -> Deed? {
  chosen = @run.get(@moment)
  (back, on) = (u8(max(@moment - 1, 0)), u8(min(@moment + 1, @run.size)))
  for climate in Climate.all {
    if keys == "i {Int(climate) + 1}" { return :revise(:insert(climate)) }
    if keys != "{Int(climate) + 1}" { continue }
    if chosen is none { return :add(climate) }
    return if chosen == some(climate) { :look(on) } else { :revise(:replace(climate)) }
  }

  match keys {
    "delete" if chosen is not none => :revise(:remove)
    "left" => :look(back)
    "right" => :look(on)
    "home" => :look(0)
    "z" => :undo
    "y" => :redo
    "reload" => :reload
    else => none
  }
}

test "random looks and edits leave the page, the kept game and the record where the model has them"
    with test_tabs {
  set_time_limit(5m)
  tab = open_game()
  var diary = Diary { level: levels[0] }, rng = random.new(each(0..4)), best: Int? = none
  choices = "1,1,2,3,3,i 1,i 2,i 3,delete,delete,left,left,right,home,z,y,reload".split(',').list()
  for _ in 0..120 {
    keys = choices[rng.below(choices.size)]

    // At Now, I does nothing, so the key after it would just play a century.
    if keys.starts_with("i") and diary.now.moment == diary.now.run.size { continue }
    for key in keys.words() {
      if key == "reload" { tab.reload() } else { tab.press(key) }
    }

    if diary.now.deed_for(keys) is some(deed) { diary.carry_out(deed) }
    View { run, moment } = copy diary.now
    if wins_in(diary.level, run) { best = min(run.size, best else run.size) }

    expect timeline_in(tab)
      == "{letters_of(run)}, {if moment == run.size { "now" } else { "before {moment + 1}" }}"
    model = model_after(diary.level, run[..moment])
    expect tab.texts(css(".ledger dd"))[1..3] == ["+{model.snowfall}", "−{model.melt}"]
    expect games_saved_in(tab).game_in(1).climates == run
    expect records_saved_in(tab).best.get(1) == best
  }

  expect best is not none
}
