// The two lines under the picture: what the calf is doing, and how its latest walk went.
import ../rules/calf { Verdict }
import ../session/current
import ../session/play
import ../session/results { RaceResult }
import ../words

pub view Caption() {
  live doing = describe_scene()

  <figcaption>
    <p id="doing">{@doing}</p>
    <p id="news"><News/></p>
  </figcaption>
}

fn describe_scene() -> Text {
  (scene, name) = (play.scene, current.calf.name())
  if scene.is_disturbed() and scene.act is :replay(_) {
    return "The sling moved, so this is no longer how it went."
  }

  if scene.is_disturbed() { return "The sling moved, so this walk won’t count." }
  if scene.act == :practice and scene.pale_calf is some(pale_calf) {
    return "Trying {words.difference(pale_calf.gait, scene.actor.gait)}."
  }

  match scene.act {
    :alone if scene.support > 0 => "{name} is back in the sling."
    :alone if scene.member is some(member) => "No sling. {name} is racing {member.label}."
    :alone => "No sling. {name} is on its own."
    :bring_back(choice) => "Trying the gait of {words.clock(choice.trail.seconds)} again."
    :replay(index) => "Replay. {current.hour.diary.get(index).map(words.story) else ""}"
    :nap => "{name} is napping, and will remember every step."
    else => if current.calf.is_worn_out() { "{name} is worn out." } else { "{name} is waiting." }
  }
}

view News() {
  match results.news {
    none => if play.scene.pale_calf is not none {
      "The pale calf that walks beside each try is the gait it has to beat."
    }
    some(:alone(outcome)) => {
      <b>"On its own: "</b>
      "{words.how_far(outcome)}."
    }
    some(:racing(member_label)) => if play.scene.member is none {
      "The race with {member_label} was cut short, so nobody wins."
    } else {
      "{member_label} has the blue-gray coat, and walks in the gait of its trial."
    }
    some(:raced(race)) => <RaceNews race={race}/>
    some(:tried(number, verdict)) => {
      fate = if verdict.is_kept { "kept" } else { "dropped" }
      <VerdictNews verdict={verdict} heading="Try {number} {fate}" usual="The old gait"/>
    }
    some(:tried_again(seconds, verdict)) => {
      (fate, usual) = if verdict.is_kept {
        ("is back", "The one it replaces")
      } else {
        ("is no better, so it’s dropped", "The one that stays")
      }

      heading = "The gait of {words.clock(seconds)} {fate}"
      <VerdictNews verdict={verdict} heading={heading} usual={usual}/>
    }
  }
}

// `usual` is what to call the gait that the calf had before the try.
view VerdictNews(verdict: Verdict, heading: Str, usual: Str) {
  <b class.kept={verdict.is_kept}>"{heading}: "</b>
  "{words.how_far(verdict.tried)}, {words.how_helped(verdict.tried)}. "
  "{usual} {words.how_far(verdict.usual)}."
}

view RaceNews(race: RaceResult) {
  name = current.calf.name()

  <b class.kept={race.winner == :calf}>
    match race.winner {
      :calf => "{name} wins: "
      :member => "{race.member_label} wins: "
      :tie => "It’s a tie: "
      :nobody => "Nobody wins, since {name}’s walk doesn’t count: "
    }
  </b>
  "{name} {words.how_far(race.calf)}"
  if not race.calf.is_unaided() { " {words.how_helped(race.calf)}" }
  ", and {race.member_label} {words.how_far(race.member)}."
}
