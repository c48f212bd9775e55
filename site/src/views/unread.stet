// The notices that a newborn or an empty herd has taken the place of a save that couldn't be read.
import ../session/current

pub view UnreadNotices() {
  <Notice id="unread" is_unreadable={current.is_hour_unreadable}>
    "The saved calf couldn’t be read, so this is a newborn. The old save is being kept aside."
  </Notice>
  <Notice id="unread-herd" is_unreadable={current.is_herd_unreadable}>
    "The saved herd couldn’t be read, so this one is empty. The old save is being kept aside."
  </Notice>
}

view Notice(id: Literal, is_unreadable: Bool, children: view()) {
  // That happens only as the page opens. A tab keeps what it has if the save is spoiled later.
  var is_shown = is_unreadable

  task go_once_saved {
    run while not is_unreadable

    @is_shown = false
  }

  if @is_shown {
    <div id={id} class="alert warning" role="alert">
      <p>children()</p>
      <button class="small" on.click={@is_shown = false}>"Dismiss"</button>
    </div>
  }
}
