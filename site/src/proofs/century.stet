part of century

// What a century does depends only on how the glacier looks, and not on its past. That's why the
// search may skip a glacier that's like one it has seen.
pub proof fn century_keeps_likeness(
  a: Glacier,
  b: Glacier,
  climate: Climate,
  later_a: Glacier,
  later_b: Glacier,
) {
  require a.is_like(b)
  require after_century(a, climate) == some(later_a) and after_century(b, climate) == some(later_b)
  claim later_a.is_like(later_b)

  steps_keep_likeness(a, b, steps_by_rule(climate, a.valley))
}

proof fn steps_keep_likeness(a: Glacier, b: Glacier, steps: [Step]) {
  require a.is_like(b)
  claim if after_steps(a, steps) is some(x) and after_steps(b, steps) is some(y) { x.is_like(y) }

  if not steps.is_empty() { steps_keep_likeness(a, b, steps[..steps.size - 1]) }
}
