// The offer to bring back the gait of the trail that was chosen.
import ../session/play
import ../words

// A `disabled` button would lose the focus, as when a nap is begun by its key.
pub view Offer(seconds: Int) {
  <div id="offer">
    <span id="offer-trail">"Trail of {words.clock(seconds)}"</span>
    <button
      aria-describedby="offer-trail"
      aria-disabled={not play.can_ask_for_walk}
      on.click={play.bring_back()}
    >
      "Bring this gait back"
    </button>
  </div>
}
