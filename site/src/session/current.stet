// The hour and the herd as this tab has them. Each is in a slot, which saves this tab's changes and
// hears those of other tabs.
import storage
import ../rules/calf { Verdict }
import ../rules/gait { Gait }
import ../rules/ground { Ground }
import ../rules/herd { Herd }
import ../rules/hour { CalfId, Choice, Hour }
import ../rules/parting { HerdSave }
import ../rules/walk { Conditions, Outcome }
import ../saves { herd_key, hour_key }
import ./play

// The walk that was shown can't count, since another tab has replaced the calf, changed the gait
// that it would take, or ended the offer.
pub data StaleWalk {}

// This is the calf that a first visit gets.
var newborn = Hour(random_seed())

live hour_slot = storage.slot(
  hour_key,
  @newborn,
  from_text: saves.decode<Hour>,
  on.outside_change: play.reset_screen(),
)

live herd_slot = storage.slot(herd_key, HerdSave {}, from_text: saves.decode<HerdSave>)

pub live hour = @hour_slot.value
pub live calf = @hour.calf
pub live herd = @herd_slot.value.herd_beside(@hour)
pub live is_hour_unreadable = @hour_slot.is_unreadable
pub live is_herd_unreadable = @herd_slot.is_unreadable

pub fn random_seed() -> u32 { u32(Random.below(1_000_000_000)) }

// Apart from "New calf", only these four may write the saved hour, as app.stet claims. Each changes
// it only by one of the hour's methods, which can't lose what was learned. Keep it so.
pub fn save_practice(walker: CalfId, shown: Gait, held: Conditions) -> Verdict? {
  @hour_slot.change(it => {
    if it.calf_id() != walker or it.calf.next_gait() != shown { fail StaleWalk {} }
    it.practice(held)
  })
}

pub fn save_bring_back(shown: Choice) -> Verdict? {
  @hour_slot.change(it => {
    if not it.offers(shown) { fail StaleWalk {} }
    it.bring_back(shown)
  })
}

pub fn save_walk_alone(walker: CalfId, shown: Gait, ground: Ground) -> Outcome? {
  @hour_slot.change(it => {
    if it.calf_id() != walker or it.calf.gait != shown { fail StaleWalk {} }
    it.walk_alone(ground)
  })
}

pub fn save_nap() { @hour_slot.change(it => it.nap()) }

// These two are for a tab that may have missed another's save.
pub fn read_hour_again() { @hour_slot.read_again() }

pub fn read_herd_again(beside: Hour) -> Herd {
  @herd_slot.read_again()
  @herd_slot.value.herd_beside(beside)
}

// Makes an hour that's already stored this tab's own. That leaves the stored text as it is, and
// lets a slot that had failed to save hear other tabs again.
pub fn switch_to(stored: Hour) {
  @hour_slot.set(stored)
  play.reset_screen()
}
