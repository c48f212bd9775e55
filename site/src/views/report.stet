// The dialog that sums up the hour when it ends, or when there's nothing left to learn.
import widgets/dialog
import ../rules/summary { best_alone, summarize }
import ../session/current
import ../session/play
import ../words
import ./milestones { Milestones }
import ./question
import ./scrolling

pub view Report() {
  live summary = summarize(current.hour)
  live best = best_alone(current.hour)

  <dialog.AlertDialog class="report" aria-labelledby="report-title" on.close={play.close_report()}>
    <hgroup>
      <p>"{current.calf.seconds / 60} minutes old"</p>
      <h2 id="report-title">"{current.calf.name()} {@summary.title()}"</h2>
    </hgroup>
    <p>{@summary.moral()}</p>
    <dl class="stats">
      <div><dt>"Tries"</dt><dd>"{current.calf.tries}"</dd></div>
      <div><dt>"Kept"</dt><dd>"{current.hour.diary.count(entry => entry.kind == :kept)}"</dd></div>
      <div><dt>"Naps"</dt><dd>"{current.hour.naps.size}"</dd></div>
      <div>
        <dt>"Best alone"</dt>
        <dd>
          if @best is some(index) {
            {words.briefly(current.hour.diary[index].outcome)}
          } else {
            "None"
          }
        </dd>
      </div>
    </dl>
    <Milestones/>
    <footer>
      if @best is some(index) {
        <button
          on.click={
            play.close_report()
            scrolling.show_replay(index)
          }
        >
          "Watch its best walk"
        </button>
      }
      <button on.click={question.ask_for_new_calf()}>"New calf"</button>
      <button class="primary" autofocus on.click={play.close_report()}>
        "Stay a little longer"
      </button>
    </footer>
  </dialog.AlertDialog>
}
