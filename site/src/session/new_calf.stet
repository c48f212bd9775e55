// Carries out a yes to "New calf", and tells the keeper of anything that the question didn't say.
import widgets/toasts
import ../rules/hour { Hour }
import ../rules/member { Member }
import ../rules/parting { Joining, Question, answer, newborn_after, present_hour }
import ../saves
import ./current

// Another tab may have changed the calf or the herd since the keeper was asked, so this goes by
// what's stored now.
pub fn start_again(asked: Question, twin: Member?) {
  // It has no other way to write.
  claim never uses Storage.set except [saves.store_hour, saves.store_joining, current.switch_to]

  stored = saves.stored_hour()
  present = present_hour(current.hour, stored)
  before = current.read_herd_again(present)
  next = newborn_after(present, twin, current.random_seed())
  is_saved = match answer(asked, present, stored is not none, before) {
    :other_calf => {
      why = "That calf has already gone. This is the one that another tab brought."
      return turn_down(why, present, stored)
    }
    :other_leaver(member) => {
      why = "Nobody has joined the herd, since {member.label()} would now have to leave it."
      return turn_down(why, present, stored)
    }
    :never_walked => saves.store_hour(next)
    :joins(after) => saves.store_joining(before, Joining { calf: asked.calf, herd: after }, next)
  }

  if not is_saved {
    return toasts.show(
      "That couldn’t be saved, so nothing has changed. The browser’s storage is full or off.",
      kind: :error,
      duration: 10s,
    )
  }

  if present.calf.seconds > 0 and not asked.joins {
    toasts.show("{present.calf.name()} had walked in another tab, so it has joined the herd.")
  }

  current.switch_to(next)
}

// Says why the yes came to nothing, and shows the stored calf, unless this tab's is ahead of it.
fn turn_down(why: Str, present: Hour, stored: Hour?) {
  toasts.show(why)
  if stored is some(hour) and hour == present { current.switch_to(hour) }
}
