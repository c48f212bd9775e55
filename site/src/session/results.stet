// What comes of a walk or a race that has been played to its end.
import widgets/toasts
import ../rules/calf { Verdict }
import ../rules/member { Member }
import ../rules/milestone { Milestone }
import ../rules/race { Winner, judge }
import ../rules/walk { Outcome }
import ./current { StaleWalk }
import ./play

pub data RaceResult { member_label: Text, calf: Outcome, member: Outcome, winner: Winner }

// The result of the latest walk that counted, or of the latest race. A race that's still `racing`
// when its scene has gone was cut short.
pub type News =
  | tried(number: Int, verdict: Verdict)
  | tried_again(trail_seconds: Int, verdict: Verdict)
  | alone(Outcome)
  | racing(member_label: Text)
  | raced(RaceResult)

// This is only for showing. Nothing that's saved or judged goes by it.
pub var news: News? = none

// The walk alone that has counted since the latest race began, if one has.
var counted_alone: Outcome? = none

pub fn clear_news() { @news = none }

pub fn finish_walk() {
  still_to_do = Milestone.all.filter(milestone => not current.hour.has_met(milestone))
  started = current.calf.seconds
  count_walk() catch StaleWalk(_) {
    current.read_hour_again()
    return play.reset_screen()
  }

  play.note_own_walk()
  play.report_if_hour_ended(started)

  // One walk may reach several milestones, and the last is the hardest.
  if still_to_do.last_where(milestone => current.hour.has_met(milestone)) is some(milestone) {
    toasts.show(
      "{milestone.title}! {current.calf.name()} did it with no help at all.",
      kind: :success,
    )
    if current.hour.has_met_all() { play.call_for_report() }
  }
}

fn count_walk() {
  (walker, gait, held) = (current.hour.calf_id(), play.scene.actor.gait, play.scene.conditions)
  match play.act {
    :practice => if current.save_practice(walker, gait, held) is some(verdict) {
      @news = :tried(current.calf.tries, verdict)
    }
    :bring_back(shown) => if current.save_bring_back(shown) is some(verdict) {
      @news = :tried_again(shown.trail.seconds, verdict)
    }
    :alone => if current.save_walk_alone(walker, gait, held.ground) is some(outcome) {
      @counted_alone = outcome
      @news = :alone(outcome)
    }
    else => {}
  }
}

pub fn open_race(member: Member) {
  @counted_alone = none
  @news = :racing(member.label())
}

pub fn finish_race() {
  // The calf's own walk has been counted by now, and the result adds nothing to that.
  claim never uses Storage.set

  member = play.scene.member else panic("a race has a member")
  mine = play.scene.actor.walk?.outcome() else panic("the calf has walked")
  theirs = member.actor.walk?.outcome() else panic("the member has walked")
  @news = :raced(RaceResult {
    member_label: member.label,
    calf: mine,
    member: theirs,
    winner: judge(@counted_alone, theirs),
  })
}
