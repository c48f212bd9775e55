import icons { Icon }
import widgets/dialog
import widgets/shortcuts
import widgets/toasts
import widgets/tooltips
import ./rules/advice { advise }
import ./rules/hour { Hour }
import ./rules/parting { question_about }
import ./saves

// These two import each other. The one that's named second starts first, and play needs the hour.
import ./session/play
import ./session/current
import ./session/new_calf
import ./stage/scene { Scene }
import ./views/controls { Controls }
import ./views/footfalls { Footfalls }
import ./views/help
import ./views/herd { HerdTable }
import ./views/masthead { Masthead }
import ./views/milestones { Milestones }
import ./views/paddock { Paddock }
import ./views/report { Report }
import ./views/scrolling
import ./views/strip { Strip }
import ./views/unread { UnreadNotices }

// A calf is never replaced without asking.
claim before new_calf.start_again(_, _) { dialog.confirm returned true }

// A stored calf that has walked is written over only once a herd that it has joined is saved.
claim before saves.store_hour(_) {
  any saves.stored_hour() returned stored {
    if stored is some(leaving) and leaving.calf.seconds > 0 {
      any saves.store_herd(save) returned some(_) { save.takes_in(leaving) }
    }
  }
}

// The slot is given only an hour that has been stored, so it's no way around that.
claim before current.switch_to(hour) {
  saves.store_hour(hour) returned true or any saves.stored_hour() returned stored { stored == hour }
}

// No member is left out of that herd, unless it's the one that the question named.
claim before saves.store_joining(herd, joining, _) {
  any question_about(_, _) returned asked {
    every member in herd.members { joining.herd.members.has(member) or member == asked.leaver }
  }
}

// Nothing writes to the browser's storage but a yes to "New calf", a try, a gait that's brought
// back, a walk alone and a nap.
claim never uses Storage.set except [
  new_calf.start_again,
  current.save_practice,
  current.save_bring_back,
  current.save_walk_alone,
  current.save_nap,
]

// A slot writes by this call, and never does so in place of the deed that was asked for.
claim before Storage.set_if_unchanged(_, _, _, _) {
  dialog.confirm returned true
    or Hour.practice returned _
    or Hour.bring_back returned _
    or Hour.walk_alone returned _
    or Hour.nap returned _
}

// A walk counts only once it has been played out fairly, and only for the gait and the conditions
// that it had.
claim before Hour.practice(hour, held) {
  any Scene.advance(scene) returned some(:fair_walk_ended) {
    scene.act == :practice
      and scene.conditions == held
      and scene.actor.gait == hour.calf.next_gait()
  }
}

claim before Hour.bring_back(_, choice) {
  any Scene.advance(scene) returned some(:fair_walk_ended) {
    scene.act == :bring_back(choice)
      and scene.conditions == choice.trail.conditions
      and scene.actor.gait == choice.trail.gait
  }
}

claim before Hour.walk_alone(hour, ground) {
  any Scene.advance(scene) returned some(:fair_walk_ended) {
    scene.act == :alone
      and scene.conditions.support == 0
      and scene.conditions.ground == ground
      and scene.actor.gait == hour.calf.gait
  }
}

// A replay is started only by the code that brings the picture into view.
claim never uses play.replay except [scrolling.show_replay]

live advice = advise(current.hour, play.conditions, is_practicing: play.is_practicing)

view Page() {
  var listener = shortcuts.Listener()

  <main on.keydown={if @listener.press(event, help.commands) is some(order) { help.obey(order) }}>
    <Masthead/>
    <UnreadNotices/>
    <div class="play">
      <Paddock/>
      <Controls/>
    </div>
    <p id="advice" role="status"><Icon name={icons.lightbulb}/><span>{@advice.text}</span></p>
    <Strip/>
    <div class="panels">
      <section aria-labelledby="milestones-title">
        <h2 id="milestones-title">"All by itself"</h2>
        <p>"A walk counts here only if the sling bore no weight on any step."</p>
        <Milestones/>
      </section>
      <section aria-labelledby="gait-title">
        <h2 id="gait-title">"The gait it has kept"</h2>
        <p>"Loose legs swing farther, but only stiff ones can carry it."</p>
        <Footfalls gait={current.calf.gait}/>
      </section>
    </div>
    <HerdTable/>
    if play.shows_report { <Report/> }
    <toasts.ToastList/>
    <tooltips.Tooltips/>
    <dialog.ConfirmDialog/>
  </main>
}
