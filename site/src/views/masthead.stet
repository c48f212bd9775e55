// The title, the calf's clock, and the way to start again.
import ../rules/calf { hour_seconds, nap_seconds }
import ../rules/summary { has_report }
import ../session/current
import ../session/play
import ../words
import ./help { Help }
import ./question

fn percent_of_hour(seconds: Int) -> F64 {
  100.0 * F64(min(seconds, hour_seconds)) / F64(hour_seconds)
}

pub view Masthead() {
  var is_helping = false

  <header>
    <hgroup>
      <h1>"First Hour on Legs"</h1>
      <p>"Help a newborn antelope learn to run, without teaching it to lean."</p>
    </hgroup>
    <div class="clock">
      <p>
        <b id="name">{current.calf.name()}</b>
        <span id="clock">{words.age(current.calf.seconds)}</span>
      </p>
      <div class="hour" aria-hidden="true">
        <div class="spent" style.width="{percent_of_hour(current.calf.seconds)}%"></div>
        for start in current.hour.naps {
          <div
            class="nap"
            style.left="{percent_of_hour(start)}%"
            style.width="{percent_of_hour(nap_seconds)}%"
          ></div>
        }
      </div>
    </div>
    <div class="buttons">
      if has_report(current.hour) {
        <button class="ghost" on.click={play.open_report()}>"Report"</button>
      }
      <button
        class="ghost"
        on.click={
          play.pause()
          @is_helping = true
        }
      >
        "How it works"
      </button>
      <button class="ghost" on.click={question.ask_for_new_calf()}>"New calf"</button>
    </div>
  </header>
  if @is_helping { <Help on.close={@is_helping = false}/> }
}
