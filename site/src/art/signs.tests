import ../rules/ground { Ground }
import ../tests/calves { held }
import ./pose { Pose }

// How far the middle of a member's face is from the tag of a long name, such as "← Bahati 12".
fn room_for_face(camera: Camera, member: Actor) -> F64 {
  pose = Pose.of(member, 0.0, 0.0)
  lane = at(0.0, 0.07)
  face = lane + pose.center + (pose.head + at(0.04, 0.0).turned(pose.nod)).turned(pose.pitch)
  tag = name_place(camera, pose.center)
  (face - at(max(tag.x - 0.264, min(face.x, tag.x + 0.264)), tag.y)).length() - 0.072
}

test "at the left edge, a name stays in the picture and off the face, however the member walks" {
  // One falls at the start, one falls later or runs out of time, and one arrives and drinks.
  (seed, support) = each((u32(104), 85), (u32(101), 30), (u32(104), 30))
  gait = held(seed, support, :grass).calf.gait
  for ground in Ground.all {
    var member = Actor.walking(gait, ground)
    while member.still_seconds() < 1.0 {
      for _ in 0..6 { member.advance(0) }

      // These go from where the edge first moves the name, to where the member is out of sight.
      for step in 0..60 {
        camera = Camera { left: member.body.position.x - 0.5 + 0.025 * F64(step), width: 2.8 }
        tag = name_place(camera, member.body.position)
        expect room_for_face(camera, member) > 0.13
        expect tag.x - 0.336 > camera.left and tag.y + 0.072 < camera.top()
      }
    }
  }
}
