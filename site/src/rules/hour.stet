// The hour is a calf, and a diary of the walks that mattered. It's all that the page saves.
import json { Json }
import ./calf { Calf, Verdict }
import ./gait { Gait }
import ./ground { Ground }
import ./milestone { Milestone }
import ./walk { Conditions, Outcome, outcome_of }

// A dropped variation gets into the diary only if it reached a new milestone.
pub type Kind = kept | dropped | alone
pub Kind is Json

// `seconds` is the time on the calf's clock when the walk ended.
pub data Entry is Json {
  seconds: Size,
  kind: Kind,
  gait: Gait,
  conditions: Conditions,
  outcome: Outcome,
}

pub fn Entry.meets(self, milestone: Milestone) -> Bool {
  milestone.is_met(@outcome, @conditions.ground)
}

// Whether the entry says what really happens when that gait is walked under those conditions.
spec fn is_true(entry: Entry) -> Bool { entry.outcome == outcome_of(entry.gait, entry.conditions) }

spec fn only_adds_true_entries(before: [Entry], after: [Entry]) -> Bool {
  after.starts_with(before) and every i in before.size..after.size { is_true(after[i]) }
}

pub type Hour {
  pub readonly calf: Calf,
  pub readonly diary: List<Entry> = [],
  // The time at which each nap began.
  pub readonly naps: List<Size> = [],
}

pub Hour is Json

pub fn Hour.new(seed: u32) -> Hour { Hour { calf: Calf(seed) } }

// The first walk that reached a milestone.
pub fn Hour.first_to_meet(self, milestone: Milestone) -> Entry? {
  claim (result is none) == (every entry in @diary { not entry.meets(milestone) })
  claim if result is some(entry) { @diary.has(entry) and entry.outcome.is_unaided() }

  @diary.first_where(entry => entry.meets(milestone))
}

pub fn Hour.has_met(self, milestone: Milestone) -> Bool { @first_to_meet(milestone) is not none }

pub fn Hour.has_met_all(self) -> Bool { Milestone.all.all(milestone => @has_met(milestone)) }

// Whether the calf slept between an entry and the one before it.
pub fn Hour.napped_before(self, index: Size) -> Bool {
  entry = @diary.get(index) else return false
  since = if index == 0 { 0 } else { @diary[index - 1].seconds }
  @naps.any(start => since <= start < entry.seconds)
}

pub fn Hour.practice(edit self, conditions: Conditions) -> Verdict? {
  claim only_adds_true_entries(old @diary, @diary)
  claim @calf.gait == old @calf.gait
    or outcome_of(@calf.gait, conditions).score() > outcome_of(old @calf.gait, conditions).score()

  gait = @calf.next_gait()
  verdict = try @calf.practice(conditions)
  kind: Kind = if verdict.is_kept { :kept } else { :dropped }
  entry = Entry { seconds: @calf.seconds, kind, gait, conditions, outcome: verdict.tried }
  if verdict.is_kept or Milestone.all.any(goal => entry.meets(goal) and not @has_met(goal)) {
    @diary.push(entry)
  }

  verdict
}

pub fn Hour.walk_alone(edit self, ground: Ground) -> Outcome? {
  claim only_adds_true_entries(old @diary, @diary)
  claim @calf.gait == old @calf.gait

  outcome = try @calf.walk_alone(ground)
  conditions = Conditions { support: 0, ground }
  @diary.push(Entry { seconds: @calf.seconds, kind: :alone, gait: @calf.gait, conditions, outcome })
  outcome
}

pub fn Hour.nap(edit self) {
  // Neither the gait nor any milestone is lost.
  claim @calf.gait == old @calf.gait and identical(@diary, old @diary)

  if not @calf.can_nap() { return }
  @naps.push(@calf.seconds)
  @calf.nap()
}
