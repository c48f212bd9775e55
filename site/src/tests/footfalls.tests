// The chart of the gait that the calf has kept.
import test_tabs { css }
import ./calves { well_taught }
import ./helpers { open_with, text }

with test_tabs

test "the chart shows the gait that's kept, and not the one that's being tried" {
  hour = well_taught()
  tab = open_with(hour)
  tab.click("Practice")
  gait = hour.calf.gait
  (fore, hind) = (gait.fore_stiffness, gait.hind_stiffness)
  expect fore != hind and text(tab, ".stiffness") == "{fore}%|{fore}%|{hind}%|{hind}%"
  expect text(tab, "#tempo").contains("at {(0.5 + F64(gait.tempo) / 40.0).to_fixed(1)} strides")

  (lane, bar) = (tab.bounding_boxes(css(".stride"))[0], tab.bounding_boxes(css(".stride div"))[0])
  expect bar.x == lane.x and (bar.width / lane.width).is_near(gait.share_on_ground(), 0.005)
}
