import ./controls { Controls }
import ./sound
import ./stage { Stage }

view Page() {
  <main
    class="dark"
    on.pointerdown={if not event.touch { sound.wake() }}
    on.pointerup={sound.wake()}
    on.keydown={sound.wake()}
  >
    <header>
      <h1>"Fiddling With the Blinds"</h1>
    </header>
    <Stage/>
    <Controls/>
  </main>
}
