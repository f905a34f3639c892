// From press to release, the mat stays still. If it moved, the crown would slide under the pointer,
// and the cut wouldn't be where it was drawn. Each thing here and in still_mat.css stops one way
// that it could move.
import page
import ../state/cutting

var list_height_before_line = 0.0

// The mat calls this just before it begins a line.
pub fn measure_list() {
  box = page.rect("#bench-list") else panic("the list is drawn with the mat")
  @list_height_before_line = box.height
}

// The list changes while you aim, but gets no shorter. A shorter page might have to scroll back.
pub view SteadyList(children: view(), ...aside) {
  least_height = if cutting.stroke is none { 0.0 } else { @list_height_before_line }

  <aside id="bench-list" style.min-height="{least_height}px" ...>children()</aside>
}

// While the mat is held, it passes the wheel and the keys to these, so that the page can't scroll.
pub fn stop_wheel(event: PointerEvent) { event.prevent_default() }

pub fn stop_scrolling_key(event: KeyEvent) {
  if event.key.starts_with("Arrow") or event.key is " " | "PageUp" | "PageDown" | "Home" | "End" {
    event.prevent_default()
  }
}
