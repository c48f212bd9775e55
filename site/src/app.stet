view Page() {
  <main class="flow"><h1>"First Hour on Legs"</h1></main>
}
