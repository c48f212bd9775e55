// The canvas that the calf lives on, which moves the scene on and draws it at each frame.
import browser
import ../art/picture
import ../session/current
import ../session/pace
import ../session/play
import ../session/results
import ./caption { Caption }
import ./grip { Grip }
import ./offer { Offer }

// The verdict on the try that's on the screen, if it has had one.
fn verdict_shown() -> Bool? {
  scene = play.scene
  if scene.pale_calf is none or scene.actor.is_walking() or scene.is_disturbed() { return none }
  if results.news is some(:tried(_, verdict) | :tried_again(_, verdict)) {
    verdict.is_kept
  } else {
    none
  }
}

fn animate(canvas: HTMLCanvasElement) {
  var last_frame = await Window.next_frame()
  loop {
    now = await Window.next_frame()

    // A hidden tab gets no frames, so a long gap counts as a short one.
    pace.pass_time(min(now - last_frame, 250.0) / 1000.0)
    last_frame = now
    picture.draw(canvas, play.scene, current.calf, verdict_shown(), now / 1000.0)
  }
}

pub view Paddock() {
  <figure id="stage">
    <div id="picture">
      <div class="frame">
        <canvas
          id="paddock"
          role="img"
          aria-label="An antelope calf on the savanna, with a bottle 10 meters ahead"
          on.mount={await animate(element)}
        ></canvas>
        <Grip/>
      </div>
      if play.offer is some(offer) { <Offer seconds={offer.trail.seconds}/> }
    </div>
    <Caption/>
  </figure>
}
