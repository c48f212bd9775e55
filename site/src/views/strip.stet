// The strip of hoofprints, which has a trail for each entry in the diary.
import browser
import icons { Icon }
import ../art/prints { draw_trail_upward }
import ../rules/hour { Entry }
import ../rules/walk
import ../session/current
import ../session/play
import ../words
import ./scrolling

pub view Strip() {
  <section aria-labelledby="strip-title">
    <header>
      <h2 id="strip-title">"Hoofprints"</h2>
      <p>"Each trail runs up toward the bottle. Choose one to watch it again."</p>
      <ul class="legend">
        <li class="helped">"Helped by the sling"</li>
        <li class="own">"Its own step"</li>
        <li class="whole">"An unaided walk"</li>
        <li class="rest"><span><Icon name={icons.moon}/></span>"A nap"</li>
      </ul>
    </header>
    <div class="sand">
      <div class="ruler" aria-hidden="true">
        <span>"10 m"</span><span>"5 m"</span><span>"0 m"</span>
      </div>
      if current.hour.diary.is_empty() {
        <p class="blank">
          "No prints yet. Each gait that {current.calf.name()} keeps will leave a trail here."
        </p>
      } else {
        <div class="scroller">
          <ol key={current.hour.calf_id()}>
            for i, entry in current.hour.diary key entry.seconds {
              if current.hour.napped_before(i) {
                <li class="slept" data-tip="A nap">
                  <Icon name={icons.moon}/><span class="sr-only">"A nap"</span>
                </li>
              }
              <li><Trail index={i} entry={entry}/></li>
            }
          </ol>
        </div>
      }
    </div>
  </section>
}

view Trail(index: Size, entry: Entry) {
  <button
    class="plain trail"
    class.unaided={entry.outcome.is_unaided()}
    aria-label={words.story(entry)}
    data-tip={words.story(entry)}
    aria-pressed={play.act == :replay(index)}
    on.click={scrolling.show_replay(index)}
  >
    <span class="result">{words.briefly(entry.outcome)}</span>
    <canvas
      on.mount={draw_trail_upward(element, walk.finished(entry.gait, entry.conditions))}
    ></canvas>
    <span class="time ground-{entry.conditions.ground.name}">{words.clock(entry.seconds)}</span>
  </button>
}
