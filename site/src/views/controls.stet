// The things that a keeper decides.
import ../rules/ground { Ground }
import ../session

table ground_hint(ground: Ground) -> Str {
  :straw  => "Slow but steadying, and falls are soft."
  :grass  => "Firm and fast. The place to run."
  :mud    => "Slippery, and tiring to wade through."
  :stones => "Uneven. It takes good balance."
}

pub view Controls() {
  <aside class="controls" aria-label="Your choices">
    <SlingControl/>
    <GroundControl/>
  </aside>
}

view SlingControl() {
  <div class="control">
    <div class="heading">
      <label for="sling">"Sling height"</label>
      <span id="sling-setting">
        if session.support == 0 { "Off" } else { "{session.support}" }
      </span>
    </div>
    <input
      id="sling"
      type="range"
      min="0"
      max="100"
      value={session.support}
      on.input={session.set_support(value)}
    />
  </div>
}

view GroundControl() {
  <div class="control" role="group" aria-labelledby="ground">
    <div class="heading"><span id="ground">"Ground"</span></div>
    <div class="grounds">
      for ground in Ground.all {
        <button
          class="ground-{ground.name}"
          aria-pressed={session.ground == ground}
          on.click={session.set_ground(ground)}
        >
          {ground.label}
        </button>
      }
    </div>
    <small>{ground_hint(session.ground)}</small>
  </div>
}
