import icons { Icon }
import widgets/dialog
import widgets/tooltips
import ./rules/advice { advise }
import ./session
import ./views/controls { Controls }
import ./views/masthead { Masthead }
import ./views/paddock { Paddock }
import ./views/strip { Strip }

live advice = advise(session.hour, session.conditions)

view Page() {
  <main>
    <Masthead/>
    <div class="play">
      <Paddock/>
      <Controls/>
    </div>
    <p id="advice" role="status"><Icon name={icons.lightbulb}/><span>{@advice.text}</span></p>
    <Strip/>
    <tooltips.Tooltips/>
    <dialog.ConfirmDialog/>
  </main>
}
