import ./session
import ./views/paddock { Paddock }

view Page() {
  <main>
    <h1>"First Hour on Legs"</h1>
    <Paddock/>
    <input
      type="range"
      aria-label="Sling height"
      min="0"
      max="100"
      value={session.support}
      on.input={session.set_support(value)}
    />
  </main>
}
