// The herd has the calves that came before the present one.
import json { Json }
import ./hour { Hour }
import ./member { Member }

pub const herd_limit = 12

// Whether whoever is in the herd afterward is just as it was before, or has a number that's new.
spec fn rewrites_nobody(before: Herd, after: Herd) -> Bool {
  after.joined >= before.joined and every member in after.members {
    before.members.has(member) or member.number > before.joined
  }
}

pub type Herd {
  // They're in the order that they joined in.
  pub readonly members: List<Member> = [],
  // How many have ever joined, counting those that have left.
  pub readonly joined: Size = 0,
}
  claim @members.size <= herd_limit
  claim every member in @members { 1 <= member.number <= @joined }
  // allow(slow-guard): a herd has no more than 12 members.
  claim every later in 0..@members.size {
    every earlier in 0..later { @members[earlier].number < @members[later].number }
  }
  claim every method { rewrites_nobody(old self, self) }

pub Herd is Json

pub fn Herd.new() -> Herd { Herd {} }

pub fn Herd.ranked(self) -> List<Member> {
  claim is_permutation(result, @members)
  claim every i in 1..result.size { not result[i].outranks(result[i - 1]) }

  @members.sorted_by(member => member.standing())
}

// Who would have to leave, if another joined.
pub fn Herd.leaver(self) -> Member? {
  claim (result is none) == (@members.size < 12)
  claim if result is some(lowest) {
    @members.has(lowest) and every member in @members { not lowest.outranks(member) }
  }

  if @members.size < herd_limit { return none }
  @members.max_by(member => member.standing())
}

// Whether that calf has joined, once and under the next number, and only `leaver` has gone.
pub spec fn is_after_joining(before: Herd, after: Herd, hour: Hour, leaver: Member?) -> Bool {
  newcomer = after.members.last() else return false
  newcomer.is_record_of(hour)
    and newcomer.number == before.joined + 1
    and after.joined == before.joined + 1
    and after.members == before.members.filter(member => member != leaver) + [newcomer]
}

pub fn Herd.join(edit self, hour: Hour) {
  claim is_after_joining(old self, self, hour, old @leaver())

  leaver = @leaver()
  @members.retain(member => member != leaver)
  @joined += 1
  @members.push(Member(hour, @joined))
}
