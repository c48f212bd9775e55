// The things that a keeper decides.
import icons { Icon }
import ../rules/calf { drowsy_energy }
import ../rules/ground { Ground }
import ../session/current
import ../session/pace
import ../session/play

table ground_hint(ground: Ground) -> Str {
  :straw  => "Slow but steadying, and falls are soft."
  :grass  => "Firm and fast. The place to run."
  :mud    => "Slippery, and tiring to wade through."
  :stones => "Uneven. It takes good balance."
}

pub view Controls() {
  <aside class="controls" aria-label="Your choices">
    <PracticeControl/>
    <SlingControl/>
    <GroundControl/>
    <NapControl/>
  </aside>
}

view PracticeControl() {
  <div class="pair">
    <button class="primary" disabled={current.calf.is_worn_out()} on.click={play.toggle_practice()}>
      if play.is_practicing {
        <Icon name={icons.pause}/>"Pause"
      } else {
        <Icon name={icons.play}/>"Practice"
      }
    </button>
    <div class="segmented" role="group" aria-label="Speed of practice">
      for speed in pace.speeds {
        <button aria-pressed={pace.speed == speed} on.click={pace.set_speed(speed)}>
          "{speed}×"
        </button>
      }
    </div>
  </div>
}

view SlingControl() {
  <div class="control">
    <div class="heading">
      <label for="sling">"Sling height"</label>
      <span id="sling-setting">
        if play.conditions.support == 0 { "Off" } else { "{play.conditions.support}" }
      </span>
    </div>
    <input
      id="sling"
      type="range"
      min="0"
      max="100"
      value={play.conditions.support}
      on.input={play.set_support(value)}
    />
    <div class="pair">
      <small>"See what it can do with no sling at all."</small>
      <button disabled={not play.can_ask_for_walk} on.click={play.let_go()}>
        <Icon name={icons.hand}/>"Let go"
      </button>
    </div>
  </div>
}

view GroundControl() {
  <div class="control" role="group" aria-labelledby="ground">
    <div class="heading"><span id="ground">"Ground"</span></div>
    <div class="grounds">
      for ground in Ground.all {
        <button
          class="ground-{ground.name}"
          aria-pressed={play.conditions.ground == ground}
          on.click={play.set_ground(ground)}
        >
          {ground.label}
        </button>
      }
    </div>
    <small>{ground_hint(play.conditions.ground)}</small>
  </div>
}

view NapControl() {
  live energy = current.calf.energy

  <div class="control">
    <div class="heading">
      <span>"Energy"</span>
      <span id="energy">"{@energy}%"</span>
    </div>
    <div class="gauge" class.drowsy={@energy < drowsy_energy} aria-hidden="true">
      <div style.width="{@energy}%"></div>
    </div>
    <div class="pair">
      <small>"A nap takes 3 minutes of the hour, and loses nothing."</small>
      <button
        class.primary={@energy == 0}
        disabled={not current.calf.can_nap()}
        on.click={play.nap()}
      >
        <Icon name={icons.moon}/>"Nap"
      </button>
    </div>
  </div>
}
