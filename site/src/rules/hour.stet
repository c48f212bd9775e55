// The hour is a calf, and a diary of the walks that mattered. The page saves it, beside the herd.
import json { Json }
import ./calf { Calf, Verdict, hour_seconds, is_after_nap }
import ./gait { Gait }
import ./ground { Ground }
import ./milestone { Milestone }
import ./walk {
  Conditions, Outcome, arrives_alone, arrives_alone_within, outcome_of, unaided_needs_no_sling,
}

// A dropped variation gets into the diary only for a new milestone, or a new best walk alone.
pub type Kind = kept | dropped | alone
pub Kind is Json

// `seconds` is the time on the calf's clock when the walk ended.
pub data Entry is Json {
  seconds: Size,
  kind: Kind,
  gait: Gait,
  conditions: Conditions,
  outcome: Outcome,
}

pub fn Entry.meets(self, milestone: Milestone) -> Bool {
  milestone.is_met(@outcome, @conditions.ground)
}

// Whether the entry says what really happens when that gait is walked under those conditions.
spec fn is_true(entry: Entry) -> Bool { entry.outcome == outcome_of(entry.gait, entry.conditions) }

spec fn only_adds_true_entries(before: [Entry], after: [Entry]) -> Bool {
  after.starts_with(before) and every i in before.size..after.size { is_true(after[i]) }
}

// Whether nothing was lost between two moments. It's the same calf, and its diary has only grown.
// If its gait is new, the diary ends with the walk in which that beat the old one.
pub spec fn keeps_learning(before: Hour, after: Hour) -> Bool {
  after.calf_id() == before.calf_id()
    and after.twin_of == before.twin_of
    and only_adds_true_entries(before.diary, after.diary)
    and (after.calf.gait == before.calf.gait or ends_with_win(before, after))
}

spec fn ends_with_win(before: Hour, after: Hour) -> Bool {
  win = after.diary.last() else return false
  after.diary.size > before.diary.size
    and win.kind == :kept
    and win.gait == after.calf.gait
    and win.outcome.score() > outcome_of(before.calf.gait, win.conditions).score()
}

// Until 60:00, the trial's gait is whichever the calf has. Nothing that ends later changes it.
spec fn keeps_trial(before: Hour, after: Hour) -> Bool {
  if after.calf.seconds > hour_seconds { return after.trial_gait() == before.trial_gait() }
  before.trial_gait() != before.calf.gait or after.trial_gait() == after.calf.gait
}

// Twins share a seed, so it takes more than that to tell two calves apart.
pub data CalfId is Json { seed: u32, birth: Size }

// A trail that the keeper chose, whose it was, and how many walks that calf had finished by then.
pub data Choice { trail: Entry, calf: CalfId, walks: Int }

pub type Hour {
  pub readonly calf: Calf,
  pub readonly diary: List<Entry> = [],
  // The time at which each nap began.
  pub readonly naps: List<Size> = [],
  // This goes up by one with each newborn that takes a calf's place.
  pub readonly birth: Size = 0,
  // The number of the member whose twin it is.
  pub readonly twin_of: Size? = none,
}
  claim every method { keeps_learning(old self, self) }
  claim every method { keeps_trial(old self, self) }

pub Hour is Json

pub fn Hour.new(seed: u32, birth: Size = 0, twin_of: Size? = none) -> Hour {
  claim result.trial_gait() == result.calf.gait

  Hour { calf: Calf(seed), birth, twin_of }
}

pub fn Hour.calf_id(self) -> CalfId { CalfId { seed: @calf.seed, birth: @birth } }

// The walks whose gaits it kept up to 60:00, counting one that ended just then.
pub fn Hour.kept_in_time(self) -> List<Entry> {
  @diary.filter(entry => entry.kind == :kept and entry.seconds <= hour_seconds)
}

// The gait by which the herd will judge it.
pub fn Hour.trial_gait(self) -> Gait { @kept_in_time().last()?.gait else Calf(@calf.seed).gait }

// The first walk that reached a milestone.
pub fn Hour.first_to_meet(self, milestone: Milestone) -> Entry? {
  claim (result is none) == (every entry in @diary { not entry.meets(milestone) })
  claim if result is some(entry) { @diary.has(entry) and entry.outcome.is_unaided() }

  // A walk is credited only for the ground that it was on.
  claim if result is some(entry) and milestone == :mud { entry.conditions.ground == :mud }
  claim if result is some(entry) and milestone == :stones { entry.conditions.ground == :stones }

  @diary.first_where(entry => entry.meets(milestone))
}

pub fn Hour.has_met(self, milestone: Milestone) -> Bool { @first_to_meet(milestone) is not none }

pub fn Hour.has_met_all(self) -> Bool { Milestone.all.all(milestone => @has_met(milestone)) }

// A milestone stays met, but the skill can go, as in a high sling. This is whether the gait that it
// has now would meet it with no sling, on some ground.
pub fn Hour.could_meet(self, milestone: Milestone) -> Bool {
  claim if milestone == :bottle { result == arrives_alone(@calf.gait) }
  claim if milestone == :run { result == arrives_alone_within(@calf.gait, 601) }

  prove every ground: Ground {
    outcome_of(@calf.gait, Conditions { support: 0, ground }).is_unaided()
  } by {
    unaided_needs_no_sling(@calf.gait, Conditions { support: 0, ground })
  }

  Ground.all.any(ground => {
    milestone.is_met(outcome_of(@calf.gait, Conditions { support: 0, ground }), ground)
  })
}

// Whether a walk was unaided, got past the start, and beat every unaided one in the diary.
fn Hour.is_new_best_alone(self, outcome: Outcome) -> Bool {
  outcome.is_unaided()
    and outcome.score() > 0
    and @diary.all(past => not past.outcome.is_unaided() or past.outcome.score() < outcome.score())
}

// Whether the calf slept between an entry and the one before it.
pub fn Hour.napped_before(self, index: Size) -> Bool {
  entry = @diary.get(index) else return false
  since = if index == 0 { 0 } else { @diary[index - 1].seconds }
  @naps.any(start => since <= start < entry.seconds)
}

pub fn Hour.practice(edit self, conditions: Conditions) -> Verdict? {
  spec new_gait = old @calf.next_gait()
  spec tried = outcome_of(new_gait, conditions)
  spec usual = outcome_of(old @calf.gait, conditions)
  spec is_better = tried.score() > usual.score()

  // It keeps the new gait if that scores better under the same support and ground, and only then.
  claim if old @calf.is_worn_out() {
    result is none and identical(self, old self)
  } else {
    result == Verdict { tried, usual, is_kept: is_better }
      and @calf.gait == (if is_better { new_gait } else { old @calf.gait })
      and @calf.tries == old @calf.tries + 1
  }

  // A gait that's kept always leaves a trail, and one that's dropped does if it did something new.
  claim if result is not none {
    kind: Kind = if is_better { :kept } else { :dropped }
    trail = Entry { seconds: @calf.seconds, kind, gait: new_gait, conditions, outcome: tried }
    is_first = any goal: Milestone { trail.meets(goal) and not (old self).has_met(goal) }
    is_record = tried.is_unaided() and tried.score() > 0 and every earlier in old @diary {
      if earlier.outcome.is_unaided() { earlier.outcome.score() < tried.score() }
    }

    @diary == (if is_better or is_first or is_record { old @diary + [trail] } else { old @diary })
  }

  // No milestone is overlooked, made up or lost.
  claim if result is not none {
    every goal: Milestone {
      @has_met(goal) == ((old self).has_met(goal) or goal.is_met(tried, conditions.ground))
    }
  }

  // Nor is its best walk alone. The diary has one that's as good as any unaided try that got going.
  claim if result is not none and tried.is_unaided() and tried.score() > 0 {
    any entry in @diary {
      entry.outcome.is_unaided() and entry.outcome.score() >= tried.score()
    }
  }

  gait = @calf.next_gait()
  verdict = try @calf.practice(conditions)
  kind: Kind = if verdict.is_kept { :kept } else { :dropped }
  entry = Entry { seconds: @calf.seconds, kind, gait, conditions, outcome: verdict.tried }
  is_new_milestone = Milestone.all.any(goal => entry.meets(goal) and not @has_met(goal))
  if verdict.is_kept or is_new_milestone or @is_new_best_alone(verdict.tried) { @diary.push(entry) }

  verdict
}

// Every walk that counts is a try, or else a walk alone, which always leaves a trail.
fn Hour.walks(self) -> Int { @calf.tries + @diary.count(entry => entry.kind == :alone) }

// Whether there has been a walk or a new calf since `earlier`. Naps don't count.
pub fn Hour.has_moved_on_from(self, earlier: Hour) -> Bool {
  @calf_id() != earlier.calf_id() or @walks() > earlier.walks()
}

pub fn Hour.choose(self, index: Size) -> Choice? {
  // Any trail can be brought back, unless the calf has that gait already.
  claim (result is none) == (index >= @diary.size)
  claim if result is some(choice) {
    choice.trail == @diary[index] and @offers(choice) == (choice.trail.gait != @calf.gait)
  }

  Choice { trail: try @diary.get(index), calf: @calf_id(), walks: @walks() }
}

// Whether the offer to bring back that trail's gait stands. A twin may have just the same trail.
pub fn Hour.offers(self, choice: Choice) -> Bool {
  choice.calf == @calf_id()
    and choice.walks == @walks()
    and choice.trail.gait != @calf.gait
    and @diary.has(choice.trail)
}

// This is a try, of a trail's gait in place of a variation.
pub fn Hour.bring_back(edit self, choice: Choice) -> Verdict? {
  spec chosen = choice.trail
  spec tried = outcome_of(chosen.gait, chosen.conditions)
  spec usual = outcome_of(old @calf.gait, chosen.conditions)
  spec is_better = tried.score() > usual.score()

  // The gait comes back, with a new trail, just if it scores better under that trail's conditions.
  claim if old @calf.is_worn_out() or not (old self).offers(choice) {
    result is none and identical(self, old self)
  } else {
    trail = Entry { ..chosen, seconds: @calf.seconds, kind: :kept, outcome: tried }
    result == Verdict { tried, usual, is_kept: is_better }
      and @calf.gait == (if is_better { chosen.gait } else { old @calf.gait })
      and @diary == (if is_better { old @diary + [trail] } else { old @diary })
      and @calf.tries == old @calf.tries + 1
      and @calf.seconds == old @calf.seconds + 15
  }

  // Whatever is asked for, no trail, milestone or nap is lost, and the clock never goes back.
  claim @diary.starts_with(old @diary) and @naps == old @naps
  claim every goal: Milestone {
    if (old self).has_met(goal) { @has_met(goal) }
  }

  claim @calf.seconds >= old @calf.seconds

  // It never takes up a gait from another calf's trail, or from one that it didn't leave.
  claim if @calf.gait != old @calf.gait {
    choice.calf == @calf_id() and (old @diary).has(chosen) and @calf.gait == chosen.gait
  }

  if not @offers(choice) { return none }
  (gait, conditions) = (choice.trail.gait, choice.trail.conditions)
  verdict = try @calf.try_gait(gait, conditions)

  // If it's dropped, it has done nothing that its old trail doesn't show.
  if verdict.is_kept {
    @diary.push(Entry {
      seconds: @calf.seconds,
      kind: :kept,
      gait,
      conditions,
      outcome: verdict.tried,
    })
  }

  verdict
}

pub fn Hour.walk_alone(edit self, ground: Ground) -> Outcome? {
  spec no_sling = Conditions { support: 0, ground }
  spec walked = outcome_of(old @calf.gait, no_sling)
  claim @calf.gait == old @calf.gait

  // It always leaves a trail, which is of the gait that it has, with no sling and on that ground.
  claim if old @calf.is_worn_out() {
    result is none and identical(self, old self)
  } else {
    trail = Entry {
      seconds: @calf.seconds,
      kind: :alone,
      gait: @calf.gait,
      conditions: no_sling,
      outcome: walked,
    }

    result == walked and @diary == old @diary + [trail]
  }

  outcome = try @calf.walk_alone(ground)
  conditions = Conditions { support: 0, ground }
  @diary.push(Entry { seconds: @calf.seconds, kind: :alone, gait: @calf.gait, conditions, outcome })
  outcome
}

pub fn Hour.nap(edit self) {
  // Neither the gait nor any milestone is lost.
  claim is_after_nap(old @calf, @calf) and identical(@diary, old @diary)

  // No tab takes a nap for a walk or a new calf, whichever hour it saw last.
  claim every seen: Hour {
    @has_moved_on_from(seen) == (old self).has_moved_on_from(seen)
  }

  if not @calf.can_nap() { return }
  @naps.push(@calf.seconds)
  @calf.nap()
}
