// The list of what the calf has done by itself, and what's still to do.
import icons { Icon }
import ../rules/milestone { Milestone }
import ../session/current
import ../words

pub view Milestones() {
  <ul class="milestones">
    for milestone in Milestone.all {
      first = current.hour.first_to_meet(milestone)
      <li class.met={first is not none}>
        <Icon name={if first is none { icons.circle_dashed } else { icons.circle_check }}/>
        <div><b>{milestone.title}</b> <small>{milestone.goal}</small></div>
        <span class="when">
          if first is some(entry) { {words.clock(entry.seconds)} } else { "Not yet" }
        </span>
      </li>
    }
  </ul>
}
