// The dialog that sums up the hour when it ends, or when there's nothing left to learn.
import widgets/dialog
import ../rules/summary { best_alone, summarize }
import ../session
import ../words
import ./milestones { Milestones }
import ./paddock
import ./question

pub view Report() {
  live summary = summarize(session.hour)
  live best = best_alone(session.hour)

  <dialog.AlertDialog
    class="report"
    aria-labelledby="report-title"
    on.close={session.close_report()}
  >
    <hgroup>
      <p>"{session.calf.seconds / 60} minutes old"</p>
      <h2 id="report-title">"{session.calf.name()} {@summary.title()}"</h2>
    </hgroup>
    <p>{@summary.moral()}</p>
    <dl class="stats">
      <div><dt>"Tries"</dt><dd>"{session.calf.tries}"</dd></div>
      <div><dt>"Kept"</dt><dd>"{session.hour.diary.count(entry => entry.kind == :kept)}"</dd></div>
      <div><dt>"Naps"</dt><dd>"{session.hour.naps.size}"</dd></div>
      <div>
        <dt>"Best alone"</dt>
        <dd>
          if @best is some(index) {
            {words.briefly(session.hour.diary[index].outcome)}
          } else {
            "None"
          }
        </dd>
      </div>
    </dl>
    <Milestones/>
    <footer>
      if @best is some(index) {
        <button
          on.click={
            session.close_report()
            paddock.watch(index)
          }
        >
          "Watch its best walk"
        </button>
      }
      <button on.click={question.ask_for_new_calf()}>"New calf"</button>
      <button class="primary" autofocus on.click={session.close_report()}>
        "Stay a little longer"
      </button>
    </footer>
  </dialog.AlertDialog>
}
