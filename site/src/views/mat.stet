// The sacking where a lifted crown lies, and where cuts are drawn.
import ../art/crown_art { CrownArt }
import ../art/frame { Frame }
import ../art/marks { badge_place, blade_path }
import ../rules/blade { bud_radius }
import ../rules/lattice { Point }
import ../state/cutting { Bench }
import ./still_mat
import ./words { piece_letter }

pub view Mat(bench: Bench) {
  live frame = Frame.around(bench.division.whole, 1.34, 480.0)

  // The pointer that's drawing the line. Any other finger is ignored.
  var pointer: Int? = none

  // Where the arrow keys have put the spade.
  var cursor: Point? = none

  fn place_of(event: PointerEvent) -> Point {
    @frame.point_at(event.x, event.y, event.width, event.height)
  }

  fn begin_line(at: Point, by_finger: Bool = false) {
    still_mat.measure_list()
    cutting.start_stroke(at, by_finger: by_finger)
  }

  fn cancel_line() {
    @pointer = none
    cutting.cancel_stroke()
  }

  fn press(event: PointerEvent) {
    is_another_finger = @pointer is not none and @pointer != event.id and cutting.stroke is not none
    if event.button != 0 or is_another_finger { return }
    (@pointer, @cursor) = (event.id, none)
    begin_line(place_of(event), by_finger: event.touch)
  }

  // This makes the cut that was last shown, even if something else is under the pointer by now.
  fn let_go(event: PointerEvent) {
    if @pointer != event.id { return }
    @pointer = none
    cutting.finish_stroke()
  }

  fn press_key(event: KeyEvent) {
    if event.key == "Escape" { return cancel_line() }
    if @pointer is not none { return still_mat.stop_scrolling_key(event) }
    if event.ctrl or event.alt or event.meta { return }
    if event.key is "Enter" | " " {
      begin_or_end_line(event.repeat)
    } else {
      move_spade(arrow_step(event.key, if event.shift { 3 } else { 15 }) else return)
    }

    event.prevent_default()
  }

  fn spade_place() -> Point { @cursor else @frame.middle() }

  // A key that's held down counts only once.
  fn begin_or_end_line(is_repeat: Bool) {
    @cursor = spade_place()
    if is_repeat { return }
    if cutting.stroke is none { begin_line(spade_place()) } else { cutting.finish_stroke() }
  }

  fn move_spade(step: Point) {
    next = @frame.nearest_inside(spade_place().plus(step))
    @cursor = next
    cutting.move_stroke(next)
  }

  <div
    class="mat"
    id="mat"
    role="application"
    aria-label="The lifted crown"
    aria-describedby="mat-hint"
    tabindex="0"
    autofocus
    class.is-held={@pointer is not none}
    class.is-spent={cutting.cuts_left == 0}
    on.pointerdown={press(event)}
    on.pointermove={if @pointer == event.id { cutting.move_stroke(place_of(event)) }}
    on.pointerup={let_go(event)}
    on.pointercancel={if @pointer == event.id { cancel_line() }}
    on.wheel={if @pointer is not none { still_mat.stop_wheel(event) }}
    on.blur={cancel_line()}
    on.keydown={press_key(event)}
  >
    <Pieces bench={bench} frame={@frame}/>
    // The marks have their own layer, so that moving the line doesn't repaint the crown.
    <svg class="marks" viewBox={@frame.view_box()} aria-hidden="true">
      <Blade bench={bench}/>
      <Badges bench={cutting.preview else bench}/>
      if @cursor is some(at) { <circle class="cursor" cx={at.x} cy={at.y} r="7"/> }
    </svg>
  </div>
}

fn arrow_step(key: Str, size: Int) -> Point? {
  match key {
    "ArrowLeft" => Point { x: -size, y: 0 }
    "ArrowRight" => Point { x: size, y: 0 }
    "ArrowUp" => Point { x: 0, y: -size }
    "ArrowDown" => Point { x: 0, y: size }
    else => none
  }
}

view Pieces(bench: Bench, frame: Frame) {
  <svg class="pieces" viewBox={frame.view_box()} aria-hidden="true">
    // A piece keeps its element for as long as it keeps its first cell, and so slides to its place.
    for piece in bench.division.pieces key piece.crown.spots()[0] {
      <g class="piece" style.translate="{piece.offset.x}px {piece.offset.y}px">
        <CrownArt crown={piece.crown} faces={piece.faces}/>
        for spot in bench.division.destroyed.keys() if piece.crown.cells.has(spot) key spot {
          at = spot.center()
          // A dead bud was no loss, and the tally doesn't count it.
          if bench.division.whole.buds[spot] is :living {
            <path class="scar" d="M{at.x} {at.y}m-7-7l14 14m0-14l-14 14"/>
          } else {
            <circle class="stump" cx={at.x} cy={at.y} r="5"/>
          }
        }
      </g>
    }
  </svg>
}

// The line that's being drawn, how far the spade will really go, and the buds that it will destroy.
view Blade(bench: Bench) {
  line = cutting.stroke else return

  if cutting.preview is some(next) {
    for i, piece in bench.division.pieces if piece.is_under(line) key i {
      <path class="reach" d={blade_path(piece, line)}/>
      for spot, _ in piece.crown.buds if next.division.destroyed.has(spot) {
        at = spot.center().plus(piece.offset)
        <circle class="doomed" cx={at.x} cy={at.y} r={bud_radius + 5}/>
      }
    }
  }
  <line class="stroke" x1={line.from.x} y1={line.from.y} x2={line.to.x} y2={line.to.y}/>
  <circle class="stroke-end" cx={line.from.x} cy={line.from.y} r="4"/>
}

view Badges(bench: Bench) {
  if bench.division.cuts == 0 { return }
  for i, piece in bench.division.pieces key i {
    at = badge_place(piece)
    <g class="tag" class.sprouts={bench.appraisals[i].sprouts} transform="translate({at.x} {at.y})">
      <circle r="13"/>
      <text>{piece_letter(i)}</text>
    </g>
  }
}
