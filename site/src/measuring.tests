// Helpers that measure where things are on the page.
import test_tabs { BoundingBox, BrowserTab, css }

pub fn is_within(inner: BoundingBox, outer: BoundingBox) -> Bool {
  inner.x >= outer.x
    and inner.y >= outer.y
    and inner.x + inner.width <= outer.x + outer.width
    and inner.y + inner.height <= outer.y + outer.height
}

// Whether a target is on the page, and all that it matches is inside a window of this size.
pub fn is_in_window(tab: BrowserTab, target: Str, width: Int, height: Int) -> Bool {
  boxes = tab.bounding_boxes(target)
  frame = BoundingBox { x: 0.0, y: 0.0, width: F64(width), height: F64(height) }
  not boxes.is_empty() and boxes.all(box => is_within(box, frame))
}

// The parts of the page that no message may cover or move.
pub fn fixtures_of(tab: BrowserTab) -> List<BoundingBox> {
  tab.bounding_boxes(css("h1, .game button:not(#run *), #run, .map, .stage, .brief, .notebook"))
}
