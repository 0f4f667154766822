import ./controls { Controls }
import ./stage { Stage }

view Page() {
  <main class="dark">
    <header>
      <h1>"Fiddling With the Blinds"</h1>
    </header>
    <Stage/>
    <Controls/>
  </main>
}
