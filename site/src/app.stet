import widgets/dialog
import widgets/tooltips
import ./views/controls { Controls }
import ./views/masthead { Masthead }
import ./views/paddock { Paddock }
import ./views/strip { Strip }

view Page() {
  <main>
    <Masthead/>
    <div class="play">
      <Paddock/>
      <Controls/>
    </div>
    <Strip/>
    <tooltips.Tooltips/>
    <dialog.ConfirmDialog/>
  </main>
}
