// A chart of the gait that the calf has kept. Each leg has a bar for its time on the ground.
import ../rules/gait { Gait, Leg }

// The stretches of one stride, in percent, for which a hoof is down. The stride begins as the left
// fore lands, and a footfall that runs past its end comes round to its start.
fn footfalls(gait: Gait, leg: Leg) -> List<(F64, F64)> {
  from = F64((gait.beats[0] - gait.beats[Int(leg)]).floor_mod(100))
  to = from + 100.0 * gait.share_on_ground()
  if to <= 100.0 { [(from, to)] } else { [(0.0, to - 100.0), (from, 100.0)] }
}

pub view Footfalls(gait: Gait) {
  <div class="chart">
    <span></span>
    <small id="tempo">
      "On the ground, at {gait.strides_a_second().to_fixed(1)} strides a second"
    </small>
    <small class="end-column">"Stiffness"</small>
    for leg in Leg.all {
      <span class="leg">{leg.label}</span>
      <div class="lane stride" aria-hidden="true">
        for i, (from, to) in footfalls(gait, leg) key i {
          <div style.left="{from}%" style.width="{to - from}%"></div>
        }
      </div>
      percent = (100.0 * gait.stiffness(leg)).to_fixed(0)
      <div class="lane firmness" aria-hidden="true">
        <div style.width="{100.0 * gait.stiffness(leg)}%"></div>
      </div>
      <span class="stiffness">"{percent}%"</span>
    }
  </div>
}

test "a leg that's a quarter of a stride ahead lands three quarters of the way through" {
  gait = Gait { tempo: 0, contact: 0, fore_stiffness: 0, hind_stiffness: 0, beats: [10, 35, 0, 60] }
  expect Leg.all.map(leg => footfalls(gait, leg))
    == [[(0.0, 30.0)], [(0.0, 5.0), (75.0, 100.0)], [(10.0, 40.0)], [(50.0, 80.0)]]
}
