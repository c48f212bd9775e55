import ./views/controls { Controls }
import ./views/paddock { Paddock }

view Page() {
  <main>
    <h1>"First Hour on Legs"</h1>
    <div class="play">
      <Paddock/>
      <Controls/>
    </div>
  </main>
}
