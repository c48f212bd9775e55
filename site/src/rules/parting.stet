// What "New calf" asks, and what comes of a yes. Other tabs can act while the question is open.
import json { Json }
import ./calf { Calf }
import ./herd { Herd, is_after_joining }
import ./hour { CalfId, Hour }
import ./member { Member }

// What the keeper was told: whom they'd part with, whether it would join, and who would leave.
pub data Question { calf: CalfId, joins: Bool, leaver: Member? }

pub fn question_about(hour: Hour, herd: Herd) -> Question {
  claim result.calf == hour.calf_id() and result.joins == (hour.calf.seconds > 0)
  claim result.leaver == (if result.joins { herd.leaver() } else { none })

  joins = hour.calf.seconds > 0
  Question { calf: hour.calf_id(), joins, leaver: if joins { herd.leaver() } else { none } }
}

// A tab may have missed another's save, or failed to make its own. Of two copies of one calf, this
// takes the one that has lived longer.
pub fn present_hour(shown: Hour, stored: Hour?) -> Hour {
  claim result == shown or result == stored
  claim if stored is some(saved) {
    result.calf_id() == saved.calf_id() and result.calf.seconds >= saved.calf.seconds
  }

  claim if result.calf_id() == shown.calf_id() { result.calf.seconds >= shown.calf.seconds }

  saved = stored else return shown
  is_behind = saved.calf_id() == shown.calf_id() and saved.calf.seconds < shown.calf.seconds
  if is_behind { shown } else { saved }
}

// Only the last two bring a newborn.
pub type Answer = other_calf | other_leaver(Member) | never_walked | joins(Herd)

pub fn answer(asked: Question, present: Hour, is_saved: Bool, herd: Herd) -> Answer {
  // A yes about one calf never replaces another, unless that's a newborn that was never saved.
  spec is_named = present.calf_id() == asked.calf
  claim (result == :other_calf) == (not is_named and (is_saved or present.calf.seconds > 0))

  // A calf that has walked goes only into the herd, where only the member that was named gives way.
  claim if result == :never_walked { present.calf.seconds == 0 }
  claim if result is :joins(after) {
    present.calf.seconds > 0 and is_after_joining(herd, after, present, herd.leaver())
  }

  claim if result is :joins(after) {
    every member in herd.members { after.members.has(member) or member == asked.leaver }
  }

  // If nothing has changed since the question, a yes isn't turned down.
  claim if asked == question_about(present, herd) { result is :never_walked | :joins(_) }

  now = question_about(present, herd)
  if now.calf != asked.calf and (is_saved or now.joins) { return :other_calf }
  if not now.joins { return :never_walked }
  if now.leaver is some(leaver) and leaver != asked.leaver { return :other_leaver(leaver) }
  var after = copy herd
  after.join(present)
  :joins(after)
}

// The calf that takes the place of `present`. `seed` is for one that's nobody's twin.
pub fn newborn_after(present: Hour, twin: Member?, seed: u32) -> Hour {
  // It's never taken for the calf before it, or for one before that.
  claim result.birth > present.birth

  // A twin is just what its member was at birth.
  claim result.diary == [] and result.naps == [] and result.twin_of == twin?.number
  claim if twin is some(member) { result.calf == Calf(member.seed) }
  claim result.calf.seconds == 0

  Hour(twin?.seed else seed, birth: present.birth + 1, twin_of: twin?.number)
}

// The herd as it will be once `calf` has been replaced.
pub data Joining is Json { calf: CalfId, herd: Herd }

// The calf and the herd are saved apart, so that damage to one spares the other, and a browser
// can't write both at once. So a joining is saved first, and takes effect with the newborn's save.
pub data HerdSave is Json { herd: Herd = Herd(), joining: Joining? = none }

pub fn HerdSave.herd_beside(self, present: Hour) -> Herd {
  if @joining is some(joining) and joining.calf != present.calf_id() { joining.herd } else { @herd }
}

// Whether the herd is unchanged beside that calf, and has it as its one new member beside any
// other.
pub spec fn HerdSave.takes_in(self, leaving: Hour) -> Bool {
  joining = @joining else return false
  newcomer = joining.herd.members.last() else return false
  joining.calf == leaving.calf_id()
    and newcomer.seed == leaving.calf.seed
    and newcomer.number == @herd.joined + 1
    and joining.herd.joined == @herd.joined + 1
}
