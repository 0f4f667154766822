// The list on the wall. Where there's no room for it, the style sheet shows just the next thing.
import icons { Icon }
import ./room/tries { Try }
import ./stage

pub view ThingsToTry() {
  <ul class="tries" aria-label="Things to try">
    for thing in Try.all {
      is_done = stage.tries.is_done(thing)
      <li class.done={is_done} class.next={stage.tries.next() == thing}>
        <Icon name={if is_done { icons.circle_check } else { icons.circle }}/>
        {thing.words}
        if is_done { <span class="sr-only">" (done)"</span> }
      </li>
    }
    if stage.tries.next() is none {
      <li class="next">"“Sorry, what was that last bit?”"</li>
    }
  </ul>
}
