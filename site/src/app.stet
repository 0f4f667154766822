import ./controls { Controls }
import ./sound
import ./stage { Stage }
import ./things_to_try { ThingsToTry }

view Page() {
  <main
    class="dark"
    on.pointerdown={if not event.touch { sound.wake() }}
    on.pointerup={sound.wake()}
    on.keydown={sound.wake()}
  >
    <header>
      <h1>"Fiddling With the Blinds"</h1>
      <ThingsToTry/>
    </header>
    <Stage/>
    <Controls/>
  </main>
}
