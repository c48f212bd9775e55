// The canvas that the calf lives on.
import browser
import ../art/picture
import ../session

fn animate(canvas: HTMLCanvasElement) {
  var last_frame = await Window.next_frame()
  loop {
    now = await Window.next_frame()

    // A hidden tab gets no frames, so a long gap counts as a short one.
    session.pass_time(min(now - last_frame, 250.0) / 1000.0)
    last_frame = now
    picture.draw(canvas, session.actor, session.support, now / 1000.0)
  }
}

pub view Paddock() {
  <div class="paddock">
    <canvas
      id="paddock"
      role="img"
      aria-label="The calf"
      on.mount={await animate(element)}
    ></canvas>
  </div>
}
