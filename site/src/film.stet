// A century, cut into the steps that the map shows one after another.
import ./century { Climate, Step, steps_of, take_step }
import ./glacier { Glacier }
import ./point { ramp }
import ./scene { Scene }

pub data Film { climate: Climate, scenes: List<Scene> }

pub fn Film.new(glacier: Glacier, climate: Climate) -> Film {
  var scenes = List<Scene>(), after = glacier
  for step in steps_of(climate, glacier.valley) {
    before = copy after
    take_step(edit after, step)
    scenes.push(Scene { before, after, course: course_of(before, step) })
  }

  Film { climate, scenes }
}

fn course_of(glacier: Glacier, step: Step) -> List<Int> {
  if step is :snow(cirque) and glacier.valley.has(cirque) { glacier.course(cirque) } else { [] }
}

pub fn Film.seconds(self) -> F64 { 0.5 + 0.27 * F64(@scenes.size) }

// Which step is playing, as the film's progress goes from 0 to 1.
pub fn Film.step_at(self, progress: F64) -> Int {
  (progress * F64(@scenes.size)).floor().to_int_clamped(0, @scenes.size - 1)
}

// Each step eases to a halt, so that the steps can be counted.
pub fn Film.scene_at(self, progress: F64) -> Scene {
  step = @step_at(progress)
  Scene { ..@scenes[step], share: ramp(progress * F64(@scenes.size) - F64(step), 0.0, 0.94) }
}
