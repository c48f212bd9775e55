// The notice that a newborn has taken the place of a save that couldn't be read.
import ../session

pub view UnreadNotice() {
  // That happens only as the page opens. A tab keeps its calf if the save is spoiled later.
  var is_shown = session.is_save_unreadable

  task go_once_saved {
    run while not session.is_save_unreadable

    @is_shown = false
  }

  if @is_shown {
    <div id="unread" class="alert warning" role="alert">
      <p>
        "The saved calf couldn’t be read, so this is a newborn. The old save is being kept aside."
      </p>
      <button class="small" on.click={@is_shown = false}>"Dismiss"</button>
    </div>
  }
}
