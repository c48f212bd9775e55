// The part of the picture in which the sling can be dragged. The slider does the same job for a
// keyboard or a screen reader.
import ../art/camera { view_height }
import ../art/rig { hand_travel }
import ../rules/sling { Support }
import ../session/play

// Which pointer has hold of the sling, and where both of them were when it took hold.
data Hold { pointer: Int, y: F64, support: Support }

pub view Grip() {
  var hold: Hold? = none

  fn take_hold(event: PointerEvent) {
    if event.button != 0 or @hold is not none { return }
    @hold = Hold { pointer: event.id, y: event.y, support: play.conditions.support }
  }

  // The hand in the picture moves just as far as the pointer does.
  fn drag(event: PointerEvent) {
    start = @hold else return
    if event.id != start.pointer { return }
    meters = (start.y - event.y) / event.height * view_height
    support = (F64(start.support) + meters / hand_travel).round().to_int_clamped(0, 100)
    if support != play.conditions.support { play.set_support(support) }
  }

  fn release(event: PointerEvent) {
    if @hold?.pointer == event.id { @hold = none }
  }

  <div
    id="grip"
    class.held={@hold is not none}
    on.pointerdown={take_hold(event)}
    on.pointermove={drag(event)}
    on.pointerup={release(event)}
    on.pointercancel={release(event)}
  ></div>
}
