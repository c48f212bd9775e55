import widgets/dialog
import ./views/controls { Controls }
import ./views/masthead { Masthead }
import ./views/paddock { Paddock }

view Page() {
  <main>
    <Masthead/>
    <div class="play">
      <Paddock/>
      <Controls/>
    </div>
    <dialog.ConfirmDialog/>
  </main>
}
