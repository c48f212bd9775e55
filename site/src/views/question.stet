// The question that comes before a calf is replaced.
import widgets/dialog
import ../rules/parting { Question, question_about }
import ../session

fn what_will_happen(question: Question, name: Str) -> Text {
  if not question.joins {
    return "{name} hasn’t walked yet, so it won’t join the herd."
  }

  joining = "{name} will join the herd, and its hoofprints will be gone from this page."
  leaver = question.leaver else return joining
  "{joining} The herd is full, so {leaver.label()} will leave it."
}

pub action ask_for_new_calf() {
  skip if running

  session.pause()
  (question, name) = (question_about(session.hour, session.herd), session.calf.name())
  is_sure = await dialog.confirm(
    "Start again with a new calf?",
    detail: what_will_happen(question, name),
    accept: "Start again",
    decline: "Stay with {name}",
    is_destructive: true,
  )
  if is_sure { session.start_again(question) }
}
