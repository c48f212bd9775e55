// The inductions behind the claims about a whole walk.
part of walk

// Two walks under the same conditions go the same way, so the shorter can't have ended.
proof fn steady_walks_agree(gait: Gait, conditions: Conditions, short: [Load], long: [Load]) {
  require short.size <= long.size <= Int.max_value()
  require is_steady(gait, conditions, short), is_steady(gait, conditions, long)

  claim long[..short.size] == short
  claim if short.size < long.size {
    not is_over(body_under(gait, conditions.ground, short), short.size)
  }

  if short.size < long.size {
    steady_walks_agree(gait, conditions, short, long[..long.size - 1])
  } else if short.size > 0 {
    steady_walks_agree(gait, conditions, short[..short.size - 1], long[..long.size - 1])
  }
}

// A sling that's held still bears nothing just when the walk is also one with the sling off.
proof fn sling_can_come_off(gait: Gait, conditions: Conditions, loads: [Load]) {
  require loads.size <= Int.max_value(), is_steady(gait, conditions, loads)

  claim is_steady(gait, Conditions { support: 0, ground: conditions.ground }, loads)
    == (every load in loads { load == 0 })

  if loads.size > 0 {
    sling_can_come_off(gait, conditions, loads[..loads.size - 1])
  }
}
