import ./controls { Controls }
import ./room/room { Room }
import ./sound
import ./stage
import ./stage { Stage }
import ./things_to_try { ThingsToTry }

// A handler could move the cat by hurrying the room along, or by swapping it for a new one.
claim never uses Room.advance except [stage.animate]
claim never uses Room.new except [stage.first_room]

view Page() {
  <main
    class="dark"
    on.pointerdown={if not event.touch { sound.wake() }}
    on.pointerup={sound.wake()}
    on.keydown={sound.wake()}
  >
    <header>
      <h1>"Fiddling With the Blinds"</h1>
      <ThingsToTry/>
    </header>
    <Stage/>
    <Controls/>
  </main>
}
