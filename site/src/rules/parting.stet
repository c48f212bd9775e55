// What "New calf" asks, and what comes of a yes. Other tabs can act while the question is open.
import json { Json }
import ./herd { Herd, is_after_joining }
import ./hour { Hour }
import ./member { Member }

// What the keeper was told: whom they'd part with, whether it would join, and who would leave.
pub data Question { calf: u32, joins: Bool, leaver: Member? }

pub fn question_about(hour: Hour, herd: Herd) -> Question {
  claim result.calf == hour.calf.seed and result.joins == (hour.calf.seconds > 0)
  claim result.leaver == (if result.joins { herd.leaver() } else { none })

  joins = hour.calf.seconds > 0
  Question { calf: hour.calf.seed, joins, leaver: if joins { herd.leaver() } else { none } }
}

// A tab may have missed another's save, or failed to make its own. Of two copies of one calf, this
// takes the one that has lived longer.
pub fn present_hour(shown: Hour, stored: Hour?) -> Hour {
  claim result == shown or result == stored
  claim if stored is some(saved) {
    result.calf.seed == saved.calf.seed and result.calf.seconds >= saved.calf.seconds
  }

  claim if result.calf.seed == shown.calf.seed { result.calf.seconds >= shown.calf.seconds }

  saved = stored else return shown
  is_behind = saved.calf.seed == shown.calf.seed and saved.calf.seconds < shown.calf.seconds
  if is_behind { shown } else { saved }
}

// Only the last two bring a newborn.
pub type Answer = other_calf | other_leaver(Member) | never_walked | joins(Herd)

pub fn answer(asked: Question, present: Hour, is_saved: Bool, herd: Herd) -> Answer {
  // A yes about one calf never replaces another, unless that's a newborn that was never saved.
  spec is_named = present.calf.seed == asked.calf
  claim (result == :other_calf) == (not is_named and (is_saved or present.calf.seconds > 0))

  // A calf that has walked goes only into the herd, where only the member that was named gives way.
  claim if result == :never_walked { present.calf.seconds == 0 }
  claim if result is :joins(after) {
    present.calf.seconds > 0 and is_after_joining(herd, after, present, herd.leaver())
  }

  claim if result is :joins(after) {
    every member in herd.members { after.members.has(member) or member == asked.leaver }
  }

  // If nothing has changed since the question, a yes isn't turned down.
  claim if asked == question_about(present, herd) { result is :never_walked | :joins(_) }

  now = question_about(present, herd)
  if now.calf != asked.calf and (is_saved or now.joins) { return :other_calf }
  if not now.joins { return :never_walked }
  if now.leaver is some(leaver) and leaver != asked.leaver { return :other_leaver(leaver) }
  var after = copy herd
  after.join(present)
  :joins(after)
}

// The herd as it will be once `calf` has been replaced.
pub data Joining is Json { calf: u32, herd: Herd }

// The calf and the herd are saved apart, so that damage to one spares the other, and a browser
// can't write both at once. So a joining is saved first, and takes effect with the newborn's save.
pub data HerdSave is Json { herd: Herd = Herd(), joining: Joining? = none }

pub fn HerdSave.herd_beside(self, present: Hour) -> Herd {
  if @joining is some(joining) and joining.calf != present.calf.seed { joining.herd } else { @herd }
}
