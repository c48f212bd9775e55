// The page's state, and everything that a person can do to it.
import storage
import widgets/toasts
import ./rules/body { ticks_a_second }
import ./rules/calf { Verdict, hour_seconds }
import ./rules/gait { Gait }
import ./rules/ground { Ground }
import ./rules/hour { CalfId, Choice, Hour }
import ./rules/member { Member }
import ./rules/milestone { Milestone }
import ./rules/parting { HerdSave, Joining, Question, answer, newborn_after, present_hour }
import ./rules/race { Winner, judge }
import ./rules/sling { Support }
import ./rules/walk { Conditions, Outcome }
import ./saves { herd_key, hour_key }
import ./stage/scene { Cue, Scene }

pub const speeds = [1, 3, 10]

pub data RaceResult { rival: Text, calf: Outcome, member: Outcome, winner: Winner }

// The result of the latest walk that counted, or of the latest race. A race that's still `racing`
// when its scene has gone was cut short.
pub type News =
  | tried(number: Int, verdict: Verdict)
  | tried_again(trail_seconds: Int, verdict: Verdict)
  | alone(Outcome)
  | racing(rival: Text)
  | raced(RaceResult)

// The walk that was shown can't count, since another tab has replaced the calf, changed the gait
// that it would take, or ended the offer.
type StaleWalk {}

// This is the calf that a first visit gets.
var newborn = Hour(random_seed())

live saved =
  storage.slot(hour_key, @newborn, from_text: saves.decode<Hour>, on.outside_change: reset_screen())

live saved_herd = storage.slot(herd_key, HerdSave {}, from_text: saves.decode<HerdSave>)

pub var conditions = last_conditions(@saved.value)
pub var scene = Scene.waiting(@saved.value.calf.gait, @conditions)
pub var news: News? = none
pub var speed = 1

// The hour as this tab last walked it or took it up, which tells another tab's walk from its nap.
var seen = @saved.value

// The calf's walk in the race that's on, once that has counted.
var counted_alone: Outcome? = none

// The trail that was last chosen. Its offer may have ended since.
var choice: Choice? = none

// This stays true through a nap, so that practice goes on afterward.
var wants_practice = false

// This is set as the hour ends, at the last milestone, or when the keeper asks. The report waits
// for the scene to finish.
var is_report_due = false

// The part of a tick that the last frame had left over.
var spare_ticks = 0.0

pub live hour = @saved.value
pub live herd = @saved_herd.value.herd_beside(@hour)
pub live is_save_unreadable = @saved.is_unreadable
pub live is_herd_unreadable = @saved_herd.is_unreadable
pub live calf = @hour.calf
pub live act = @scene.act
pub live is_practicing = @wants_practice and not @calf.is_worn_out()
pub live shows_report = @is_report_due and @act == :waiting
pub live offer = if @choice is some(choice) and @hour.offers(choice) { some(choice) } else { none }

// Whether the keeper can ask for a single walk: a "Let go", a race, or a gait to be brought back.
pub live can_ask_for_walk = not @calf.is_worn_out() and @act != :alone and @act != :nap

fn random_seed() -> u32 { u32(Random.below(1_000_000_000)) }

fn last_conditions(from: Hour) -> Conditions {
  practiced = from.diary.last_where(entry => entry.kind != :alone)
  practiced?.conditions else Conditions { support: 60, ground: :grass }
}

// Apart from `start_again`, only these four may write the saved hour, as app.stet claims. Each
// changes it only by one of the hour's methods, which can't lose what was learned. Keep it so.
fn save_practice(walker: CalfId, shown: Gait, held: Conditions) -> Verdict? {
  @saved.change(it => {
    if it.calf_id() != walker or it.calf.next_gait() != shown { fail StaleWalk {} }
    it.practice(held)
  })
}

fn save_bring_back(shown: Choice) -> Verdict? {
  @saved.change(it => {
    if not it.offers(shown) { fail StaleWalk {} }
    it.bring_back(shown)
  })
}

fn save_walk_alone(walker: CalfId, shown: Gait, ground: Ground) -> Outcome? {
  @saved.change(it => {
    if it.calf_id() != walker or it.calf.gait != shown { fail StaleWalk {} }
    it.walk_alone(ground)
  })
}

fn save_nap() { @saved.change(it => it.nap()) }

// Another tab may have changed the calf or the herd since the keeper was asked, so this goes by
// what's stored now.
pub fn start_again(asked: Question, twin: Member?) {
  // It has no other way to write.
  claim never uses Storage.set except [saves.store_hour, saves.store_joining, switch_to]

  stored = saves.stored_hour()
  present = present_hour(@hour, stored)
  @saved_herd.read_again()
  before = @saved_herd.value.herd_beside(present)
  next = newborn_after(present, twin, random_seed())
  is_saved = match answer(asked, present, stored is not none, before) {
    :other_calf => {
      why = "That calf has already gone. This is the one that another tab brought."
      return turn_down(why, present, stored)
    }
    :other_leaver(member) => {
      why = "Nobody has joined the herd, since {member.label()} would now have to leave it."
      return turn_down(why, present, stored)
    }
    :never_walked => saves.store_hour(next)
    :joins(after) => saves.store_joining(before, Joining { calf: asked.calf, herd: after }, next)
  }

  if not is_saved {
    return toasts.show(
      "That couldn’t be saved, so nothing has changed. The browser’s storage is full or off.",
      kind: :error,
      duration: 10s,
    )
  }

  if present.calf.seconds > 0 and not asked.joins {
    toasts.show("{present.calf.name()} had walked in another tab, so it has joined the herd.")
  }

  switch_to(next)
}

// Says why the yes came to nothing, and shows the stored calf, unless this tab's is ahead of it.
fn turn_down(why: Str, present: Hour, stored: Hour?) {
  toasts.show(why)
  if stored is some(hour) and hour == present { switch_to(hour) }
}

// Makes an hour that's already stored this tab's own. That leaves the stored text as it is, and
// lets a slot that had failed to save hear other tabs again.
pub fn switch_to(stored: Hour) {
  @saved.set(stored)
  reset_screen()
}

// What was on the screen belonged to an hour that has been replaced, here or in another tab.
fn reset_screen() {
  if @hour.has_moved_on_from(@seen) { @conditions = last_conditions(@hour) }
  @seen = @hour
  @news = none
  @is_report_due = false
  pause()
}

pub fn pause() {
  @wants_practice = false
  next_scene()
}

pub fn set_support(support: Support) {
  @conditions.support = support
  @scene.move_sling(support)
}

pub fn set_ground(ground: Ground) {
  if ground == @conditions.ground { return }
  @conditions.ground = ground
  if @act == :nap { @scene.move_bed(ground) } else { next_scene() }
}

pub fn set_speed(times: Int) { @speed = times }

pub fn toggle_practice() {
  if @calf.is_worn_out() { return }

  // Practice has no end of its own, so a report that's due has to come first.
  @wants_practice = not @wants_practice and not @is_report_due
  if @act != :nap { next_scene() }
}

pub fn let_go() {
  if not @can_ask_for_walk { return }
  @wants_practice = false
  @scene = Scene.walking(:alone, @calf.gait, Conditions { ..@conditions, support: 0 })
}

// Returns false if the calf can't race just now.
pub fn start_race(member: Member) -> Bool {
  if not @can_ask_for_walk { return false }
  @wants_practice = false
  @scene = Scene.race(@calf.gait, @conditions.ground, member)
  @news = :racing(member.label())
  @counted_alone = none
  true
}

// A replay is only for watching. It takes none of the hour, and teaches the calf nothing.
pub fn replay(index: Size) {
  entry = @hour.diary.get(index) else return
  @wants_practice = false
  @choice = @hour.choose(index)
  @scene = Scene.walking(:replay(index), entry.gait, entry.conditions)
}

pub fn bring_back() {
  offered = @offer else return
  if not @can_ask_for_walk { return }
  @wants_practice = false
  @conditions = offered.trail.conditions
  @scene = Scene.bring_back(@calf, offered)
  @news = none
}

pub fn nap() {
  if not @calf.can_nap() { return }
  started = @calf.seconds
  save_nap()
  watch_clock(started)
  @scene = Scene.nap(@calf.gait, @conditions.ground)
}

pub fn pass_time(seconds: F64) {
  pace = match @act {
    :practice => @speed
    :nap => min(@speed, 3)
    else => 1
  }

  @spare_ticks += seconds * F64(pace * ticks_a_second)
  while @spare_ticks >= 1.0 {
    @spare_ticks -= 1.0
    match @scene.advance() else continue {
      :fair_walk_ended => finish_walk()
      :race_ended => finish_race()
      :over => next_scene()
    }
  }
}

fn finish_walk() {
  still_to_do = Milestone.all.filter(milestone => not @hour.has_met(milestone))
  started = @calf.seconds
  count_walk() catch StaleWalk(_) {
    @saved.read_again()
    return reset_screen()
  }

  @seen = @hour
  watch_clock(started)

  // One walk may reach several milestones, and the last is the hardest.
  if still_to_do.last_where(milestone => @hour.has_met(milestone)) is some(milestone) {
    toasts.show("{milestone.title}! {@calf.name()} did it with no help at all.", kind: :success)
    if @hour.has_met_all() { call_for_report() }
  }
}

fn count_walk() {
  (walker, gait, held) = (@hour.calf_id(), @scene.actor.gait, @scene.conditions)
  match @act {
    :practice => if save_practice(walker, gait, held) is some(verdict) {
      @news = :tried(@calf.tries, verdict)
    }
    :bring_back(shown) => if save_bring_back(shown) is some(verdict) {
      @news = :tried_again(shown.trail.seconds, verdict)
    }
    :alone => if save_walk_alone(walker, gait, held.ground) is some(outcome) {
      @counted_alone = outcome
      @news = :alone(outcome)
    }
    else => {}
  }
}

fn finish_race() {
  // The calf's own walk has been counted by now, and the result adds nothing to that.
  claim never uses Storage.set

  racer = @scene.racer else panic("a race has a member")
  mine = @scene.actor.walk?.outcome() else panic("the calf has walked")
  theirs = racer.actor.walk?.outcome() else panic("the member has walked")
  @news = :raced(RaceResult {
    rival: racer.label,
    calf: mine,
    member: theirs,
    winner: judge(@counted_alone, theirs),
  })
}

fn watch_clock(before: Int) {
  if before < hour_seconds <= @calf.seconds { call_for_report() }
}

fn call_for_report() {
  @is_report_due = true
  @wants_practice = false
}

pub fn open_report() {
  // Opening the report changes nothing that's saved.
  claim never uses Storage.set

  pause()
  call_for_report()
}

pub fn close_report() { @is_report_due = false }

// A walk that's cut short by this doesn't count, and takes none of the calf's time or energy.
fn next_scene() {
  @scene = if @is_practicing {
    Scene.practice(@calf, @conditions)
  } else {
    Scene.waiting(@calf.gait, @conditions)
  }
}
