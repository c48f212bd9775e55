// What's on the screen, and the keeper's choices that change it.
import ../rules/calf { hour_seconds }
import ../rules/ground { Ground }
import ../rules/hour { Choice, Hour }
import ../rules/member { Member }
import ../rules/sling { Support }
import ../rules/walk { Conditions }
import ../stage/scene { Cue, Scene }
import ./current
import ./results

pub var conditions = last_conditions(current.hour)
pub var scene = Scene.waiting(current.calf.gait, @conditions)

// The hour as of this tab's last walk or reset, which tells another tab's walk from its nap.
var seen = current.hour

// The trail that was last chosen. Its offer may have ended since.
var choice: Choice? = none

// This stays true through a nap, so that practice goes on afterward.
var wants_practice = false

// This is set as the hour ends, at the last milestone, or when the keeper asks. The report waits
// for the scene to finish.
var is_report_due = false

pub live act = @scene.act
pub live is_practicing = @wants_practice and not current.calf.is_worn_out()
pub live shows_report = @is_report_due and @act == :waiting

pub live offer = if @choice is some(choice) and current.hour.offers(choice) {
  some(choice)
} else {
  none
}

// Whether the keeper can ask for a single walk: a "Let go", a race, or a gait to be brought back.
pub live can_ask_for_walk = not current.calf.is_worn_out() and @act != :alone and @act != :nap

fn last_conditions(from: Hour) -> Conditions {
  practiced = from.diary.last_where(entry => entry.kind != :alone)
  practiced?.conditions else Conditions { support: 60, ground: :grass }
}

pub fn set_support(support: Support) {
  @conditions.support = support
  @scene.move_sling(support)
}

pub fn set_ground(ground: Ground) {
  if ground == @conditions.ground { return }
  @conditions.ground = ground
  if @act == :nap { @scene.move_bed(ground) } else { next_scene() }
}

pub fn toggle_practice() {
  if current.calf.is_worn_out() { return }

  // Practice has no end of its own, so a report that's due has to come first.
  @wants_practice = not @wants_practice and not @is_report_due
  if @act != :nap { next_scene() }
}

pub fn pause() {
  @wants_practice = false
  next_scene()
}

pub fn let_go() {
  if not @can_ask_for_walk { return }
  @wants_practice = false
  @scene = Scene.walking(:alone, current.calf.gait, Conditions { ..@conditions, support: 0 })
}

// Returns false if the calf can't race just now.
pub fn start_race(member: Member) -> Bool {
  if not @can_ask_for_walk { return false }
  @wants_practice = false
  @scene = Scene.race(current.calf.gait, @conditions.ground, member)
  results.open_race(member)
  true
}

// A replay is only for watching. It takes none of the hour, and teaches the calf nothing.
pub fn replay(index: Size) {
  entry = current.hour.diary.get(index) else return
  @wants_practice = false
  @choice = current.hour.choose(index)
  @scene = Scene.walking(:replay(index), entry.gait, entry.conditions)
}

pub fn bring_back() {
  offered = @offer else return
  if not @can_ask_for_walk { return }
  @wants_practice = false
  @conditions = offered.trail.conditions
  @scene = Scene.bring_back(current.calf, offered)
  results.clear_news()
}

pub fn nap() {
  if not current.calf.can_nap() { return }
  started = current.calf.seconds
  current.save_nap()
  report_if_hour_ended(started)
  @scene = Scene.nap(current.calf.gait, @conditions.ground)
}

pub fn open_report() {
  // Opening the report changes nothing that's saved.
  claim never uses Storage.set

  pause()
  call_for_report()
}

pub fn close_report() { @is_report_due = false }

pub fn call_for_report() {
  @is_report_due = true
  @wants_practice = false
}

// The report is due if a walk or a nap that began at `started` has ended the hour.
pub fn report_if_hour_ended(started: Int) {
  if started < hour_seconds <= current.calf.seconds { call_for_report() }
}

pub fn advance_scene() -> Cue? { @scene.advance() }

// A walk that's cut short by this doesn't count, and takes none of the calf's time or energy.
pub fn next_scene() {
  @scene = if @is_practicing {
    Scene.practice(current.calf, @conditions)
  } else {
    Scene.waiting(current.calf.gait, @conditions)
  }
}

// Keeps a later reset from taking this tab's walk for another's.
pub fn note_own_walk() { @seen = current.hour }

// What was on the screen belonged to an hour that has been replaced, by a yes or by another tab.
// The sling and the ground move only after a walk or a new calf, and not after a nap.
pub fn reset_screen() {
  if current.hour.has_moved_on_from(@seen) { @conditions = last_conditions(current.hour) }
  @seen = current.hour
  results.clear_news()
  @is_report_due = false
  pause()
}
