// A century, cut into the steps that the map shows one after another.
import ./century { Climate, Step, after_steps, steps_by_rule, steps_of, take_step }
import ./glacier { Glacier }
import ./point { ramp }
import ./scene { Scene }

pub data Film { climate: Climate, scenes: List<Scene> }

pub fn Film.new(glacier: Glacier, climate: Climate) -> Film {
  // The map and the forecast show each step of the very century that the game would play.
  spec steps = steps_by_rule(climate, glacier.valley)
  claim result.climate == climate and result.scenes.size == steps.size
  claim every i, scene in result.scenes {
    after_steps(glacier, steps[..i]) == some(scene.before)
      and after_steps(glacier, steps[..i + 1]) == some(scene.after)
  }

  var scenes = List<Scene>(), after = glacier
  for done, step in steps_of(climate, glacier.valley) {
    invariant after_steps(glacier, steps[..done]) == some(after)
      and after.valley == glacier.valley
      and scenes.size == done
    invariant every i, scene in scenes {
      after_steps(glacier, steps[..i]) == some(scene.before)
        and after_steps(glacier, steps[..i + 1]) == some(scene.after)
    }

    before = copy after
    take_step(edit after, step)
    scenes.push(Scene { before, after, course: course_of(before, step) })
  }

  Film { climate, scenes }
}

fn course_of(glacier: Glacier, step: Step) -> List<Int> {
  if step is :snow(cirque) and glacier.valley.has(cirque) { glacier.course(cirque) } else { [] }
}

pub fn Film.seconds(self) -> F64 { 0.5 + 0.27 * F64(@scenes.size) }

// Which step is playing, as the film's progress goes from 0 to 1.
pub fn Film.step_at(self, progress: F64) -> Int {
  (progress * F64(@scenes.size)).floor().to_int_clamped(0, @scenes.size - 1)
}

// Each step eases to a halt, so that the steps can be counted.
pub fn Film.scene_at(self, progress: F64) -> Scene {
  step = @step_at(progress)
  Scene { ..@scenes[step], share: ramp(progress * F64(@scenes.size) - F64(step), 0.0, 0.94) }
}
