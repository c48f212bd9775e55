// The keyboard's shortcuts, and the dialog that explains the page.
import widgets/dialog
import widgets/shortcuts { Command }
import ../rules/herd { herd_limit }
import ../session/play

pub type Order = practice | let_go | bring_back | nap | raise | lower

pub const commands: List<Command<Order>> = [
  Command { id: :practice, label: "Practice or pause", keys: "p" },
  Command { id: :raise, label: "Raise the sling", keys: "w" },
  Command { id: :lower, label: "Lower the sling", keys: "s" },
  Command { id: :let_go, label: "Let go", keys: "l" },
  Command { id: :bring_back, label: "Bring the chosen trail’s gait back", keys: "b" },
  Command { id: :nap, label: "Nap", keys: "n" },
]

pub fn obey(order: Order) {
  support = play.conditions.support
  match order {
    :practice => play.toggle_practice()
    :let_go => play.let_go()
    :bring_back => play.bring_back()
    :nap => play.nap()
    :raise => play.set_support(min(100, support + 5))
    :lower => play.set_support(max(0, support - 5))
  }
}

// The title takes the focus, or a small screen would open scrolled down to the button.
pub view Help(on.close) {
  <dialog.Dialog aria-labelledby="help-title" on.close={on.close()}>
    <h2 id="help-title" tabindex="-1" autofocus style.outline="none">"How a calf learns"</h2>
    <p>
      "On each try, it changes its timing or stiffness a little. It keeps the change only if that "
      "beats its old gait, with the same sling and on the same ground. Farther wins, and if both "
      "reach the bottle, sooner wins."
    </p>
    <p>
      "With no help, it falls before it can learn anything. With too much, it learns a fine gait "
      "that depends on you. A low sling hangs slack, and only catches it when it stumbles."
    </p>
    <p>
      "A walk takes 15 seconds of its hour. One that you interrupt, as by moving the sling, takes "
      "nothing and teaches nothing."
    </p>
    <p>
      "If it has lost a gait, choose that trail in the hoofprints, and then “Bring this gait back”. "
      "That’s one try, with the trail’s sling and ground. The gait is its own again if it beats the "
      "present one there."
    </p>
    <h3>"The herd"</h3>
    <p>
      "“New calf” puts your calf in the herd, if it has walked. Its trial is a walk on each ground "
      "with no sling, in the gait that it had at 60:00, or its last if it joins sooner. More "
      "arrivals rank higher, then more distance, and then less time. The herd holds {herd_limit}, "
      "and after that the lowest ranked leaves to make room."
    </p>
    <p>
      "“Race” is “Let go” with a member walking alongside. “Raise a twin” brings a newborn that’s "
      "just as that member was, so any difference between them is your doing."
    </p>
    <shortcuts.Sheet commands={commands}/>
    <footer><button class="primary" on.click={on.close()}>"Back to the calf"</button></footer>
  </dialog.Dialog>
}
