// The question that comes before a calf is replaced.
import widgets/dialog
import ../rules/member { Member }
import ../rules/parting { Question, question_about }
import ../session/current
import ../session/new_calf
import ../session/play
import ./scrolling

fn what_will_happen(question: Question, name: Str) -> Text {
  if not question.joins {
    return "{name} hasn’t walked yet, so it won’t join the herd."
  }

  joining = "{name} will join the herd, and its hoofprints will be gone from this page."
  leaver = question.leaver else return joining
  "{joining} The herd is full, so {leaver.label()} will leave it."
}

pub action ask_for_new_calf(twin: Member? = none) {
  skip if running

  play.pause()
  (question, name) = (question_about(current.hour, current.herd), current.calf.name())
  newborn = twin.map(member => " The newborn will be a twin of {member.label()}.") else ""
  is_sure = await dialog.confirm(
    "Start again with a new calf?",
    detail: what_will_happen(question, name) + newborn,
    accept: "Start again",
    decline: "Stay with {name}",
    is_destructive: true,
  )
  if not is_sure { return }
  new_calf.start_again(question, twin)

  // A twin is asked for at the foot of the page.
  if twin is not none and current.hour.calf_id() != question.calf {
    scrolling.show_picture_and_caption()
  }
}
