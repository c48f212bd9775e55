// The canvas that the calf lives on, and the caption under it.
import browser
import ../art/picture
import ../rules/calf { Verdict }
import ../session/current
import ../session/pace
import ../session/play
import ../session/results
import ../words
import ./grip { Grip }

live doing = describe_scene()

fn describe_scene() -> Text {
  (scene, name) = (play.scene, current.calf.name())
  if scene.is_disturbed() and scene.act is :replay(_) {
    return "The sling moved, so this is no longer how it went."
  }

  if scene.is_disturbed() { return "The sling moved, so this walk won’t count." }
  if scene.act == :practice and scene.pale_calf is some(pale_calf) {
    return "Trying {words.difference(pale_calf.gait, scene.actor.gait)}."
  }

  match scene.act {
    :alone if scene.support > 0 => "{name} is back in the sling."
    :alone if scene.member is some(member) => "No sling. {name} is racing {member.label}."
    :alone => "No sling. {name} is on its own."
    :bring_back(choice) => "Trying the gait of {words.clock(choice.trail.seconds)} again."
    :replay(index) => "Replay. {current.hour.diary.get(index).map(words.story) else ""}"
    :nap => "{name} is napping, and will remember every step."
    else => if current.calf.is_worn_out() { "{name} is worn out." } else { "{name} is waiting." }
  }
}

// The verdict on the try that's on the screen, if it has had one.
fn verdict_shown() -> Bool? {
  scene = play.scene
  if scene.pale_calf is none or scene.actor.is_walking() or scene.is_disturbed() { return none }
  if results.news is some(:tried(_, verdict) | :tried_again(_, verdict)) {
    verdict.is_kept
  } else {
    none
  }
}

fn animate(canvas: HTMLCanvasElement) {
  var last_frame = await Window.next_frame()
  loop {
    now = await Window.next_frame()

    // A hidden tab gets no frames, so a long gap counts as a short one.
    pace.pass_time(min(now - last_frame, 250.0) / 1000.0)
    last_frame = now
    picture.draw(canvas, play.scene, current.calf, verdict_shown(), now / 1000.0)
  }
}

// The caption comes too.
pub fn bring_into_view() {
  document.element("figure#stage").scroll_into_view(block: :nearest)
}

// On a small screen, the calf may have been scrolled out of sight.
pub fn watch(index: Size) {
  play.replay(index)
  document.element("canvas#paddock").scroll_into_view(block: :nearest)
}

pub view Paddock() {
  <figure id="stage">
    <div id="picture">
      <div class="frame">
        <canvas
          id="paddock"
          role="img"
          aria-label="An antelope calf on the savanna, with a bottle 10 meters ahead"
          on.mount={await animate(element)}
        ></canvas>
        <Grip/>
      </div>
      if play.offer is some(offer) { <Offer seconds={offer.trail.seconds}/> }
    </div>
    <figcaption>
      <p id="doing">{@doing}</p>
      <p id="news"><News/></p>
    </figcaption>
  </figure>
}

// A `disabled` button would lose the focus, as when a nap is begun by its key.
view Offer(seconds: Int) {
  <div id="offer">
    <span id="offer-trail">"Trail of {words.clock(seconds)}"</span>
    <button
      aria-describedby="offer-trail"
      aria-disabled={not play.can_ask_for_walk}
      on.click={play.bring_back()}
    >
      "Bring this gait back"
    </button>
  </div>
}

view News() {
  match results.news {
    none => if play.scene.pale_calf is not none {
      "The pale calf that walks beside each try is the gait it has to beat."
    }
    some(:alone(outcome)) => {
      <b>"On its own: "</b>
      "{words.how_far(outcome)}."
    }
    some(:racing(member_label)) => if play.scene.member is none {
      "The race with {member_label} was cut short, so nobody wins."
    } else {
      "{member_label} has the blue-gray coat, and walks in the gait of its trial."
    }
    some(:raced(race)) => <RaceNews race={race}/>
    some(:tried_again(seconds, verdict)) => <TrailNews seconds={seconds} verdict={verdict}/>
    some(:tried(number, verdict)) => {
      <b class.kept={verdict.is_kept}>
        "Try {number} {if verdict.is_kept { "kept" } else { "dropped" }}: "
      </b>
      "{words.how_far(verdict.tried)}, {words.how_helped(verdict.tried)}. "
      "The old gait {words.how_far(verdict.usual)}."
    }
  }
}

view TrailNews(seconds: Int, verdict: Verdict) {
  (fate, other) = if verdict.is_kept {
    ("is back", "The one it replaces")
  } else {
    ("is no better, so it’s dropped", "The one that stays")
  }

  <b class.kept={verdict.is_kept}>"The gait of {words.clock(seconds)} {fate}: "</b>
  "{words.how_far(verdict.tried)}, {words.how_helped(verdict.tried)}. "
  "{other} {words.how_far(verdict.usual)}."
}

view RaceNews(race: results.RaceResult) {
  name = current.calf.name()

  <b class.kept={race.winner == :calf}>
    match race.winner {
      :calf => "{name} wins: "
      :member => "{race.member_label} wins: "
      :tie => "It’s a tie: "
      :nobody => "Nobody wins, since {name}’s walk doesn’t count: "
    }
  </b>
  "{name} {words.how_far(race.calf)}"
  if not race.calf.is_unaided() { " {words.how_helped(race.calf)}" }
  ", and {race.member_label} {words.how_far(race.member)}."
}
