// Checking where things are in the window.
import test_tabs { BoundingBox, BrowserTab }

// From the smallest that the start line has to fit, with some on each side of each change of
// layout.
pub const start_line_windows = [
  (360, 640), (390, 844), (480, 640), (600, 640), (601, 640), (768, 1024), (860, 640), (861, 640),
  (1280, 640), (1280, 720), (1920, 1080),
]

pub fn is_inside(part: BoundingBox, whole: BoundingBox) -> Bool {
  0.0 <= part.x - whole.x <= whole.width - part.width
    and 0.0 <= part.y - whole.y <= whole.height - part.height
}

pub fn shows_whole(tab: BrowserTab, target: Str, width: Int, height: Int) -> Bool {
  window = BoundingBox { x: 0.0, y: 0.0, width: F64(width), height: F64(height) }
  is_inside(tab.bounding_box(target), window)
}
