// News of the cat, and controls that play with the room from a keyboard.
import icons { Icon }
import ./room/cat { Mood }
import ./room/cord { Side }
import ./room/day { clock_text }
import ./room/geometry { point }
import ./sound
import ./stage

table news(mood: Mood, is_answering_pat: Bool) -> Str {
  :stretching | _    => "The cat is getting up."
  :walking    | true => "The cat is coming over."
  :walking    | _    => "The cat is off to a better patch."
  :purring    | _    => "The cat is purring."
  :tempted    | _    => "The cat has spotted more sun."
  :watchful   | _    => "The cat is keeping an eye on you."
  :sulking    | _    => "The cat would like its sun back."
  :dozing     | _    => "The cat is dozing."
  :basking    | _    => "The cat has melted."
  :sleeping   | _    => "The cat is asleep for the night."
}

pub view Controls() {
  <section class="controls" aria-label="Controls">
    <CatNews/>
    <div class="sliders">
      <CordSlider label="Left cord" side={:left}/>
      <CordSlider label="Right cord" side={:right}/>
      <TwistSlider/>
      <TimeSlider/>
    </div>
    <div class="buttons">
      <button on.click={stage.strum()}>"Strum"</button>
      <PeekButton/>
      <button on.click={stage.let_down()}>"Let down"</button>
      <button on.click={stage.stroke_cat()}>"Stroke"</button>
      <button role="switch" aria-label="Sound" aria-checked={sound.is_on} on.click={sound.toggle()}>
        <Icon name={if sound.is_on { icons.volume_2 } else { icons.volume_x }}/>
      </button>
      <PencilControls/>
    </div>
    <small id="peek-hint">"The arrow keys move the peephole."</small>
  </section>
}

view PeekButton() {
  <button
    aria-pressed={stage.room.fingers.is_peek_on()}
    aria-describedby="peek-hint"
    on.click={stage.toggle_peek()}
    on.keydown={steer_peephole(event)}
  >
    "Peek"
  </button>
}

fn steer_peephole(event: KeyEvent) {
  if not stage.room.fingers.is_peek_on() or event.alt or event.ctrl or event.meta { return }
  direction = match event.key {
    "ArrowLeft" => point(-1.0, 0.0)
    "ArrowRight" => point(1.0, 0.0)
    "ArrowUp" => point(0.0, 1.0)
    "ArrowDown" => point(0.0, -1.0)
    else => return
  }

  event.prevent_default()
  stage.nudge_peek(direction)
}

view PencilControls() {
  live count = stage.room.pencils().wedged_count()

  <div class="pencils">
    <button on.click={stage.wedge_peephole()}>"Wedge"</button>
    <button on.click={stage.unwedge()}>"Unwedge"</button>
    <small role="status">"{@count.with_noun("pencil", "pencils")} wedged"</small>
  </div>
}

view CatNews() {
  live mood = stage.room.mood()
  live is_answering_pat = stage.room.cat.is_answering_pat()
  live sunshine = stage.room.cat.sunshine

  <div class="news">
    <p role="status">{news(@mood, @is_answering_pat)}</p>
    <div class="gauge" aria-hidden="true"><div style.width="{@sunshine}%"></div></div>
    <small>"{@sunshine}% sun on its patch"</small>
  </div>
}

view CordSlider(label: Str, side: Side) {
  live percent = to_percent(stage.room.cord(side).pull)

  <Slider
    label={label}
    reading={if @percent == 0 { "down" } else { "{@percent}% up" }}
    position={@percent}
    on.slide={stage.pull_cord(side, F64(value) / 100.0)}
  />
}

view TwistSlider() {
  live percent = to_percent(stage.room.wand.twist)

  <Slider
    label="Twist"
    reading={if @percent == 0 { "open" } else { "{@percent}% shut" }}
    position={@percent}
    on.slide={stage.twist_to(F64(value) / 100.0)}
  />
}

// This one counts quarters of an hour.
view TimeSlider() {
  live reading = clock_text(stage.room.hour)
  live quarter = (stage.room.hour * 4.0).floor().to_int_clamped()

  <Slider
    label="Time"
    reading={@reading}
    position={@quarter}
    last={95}
    on.slide={stage.set_hour(F64(value) / 4.0)}
  />
}

view Slider(label: Str, reading: Str, position: Int, last: Int = 100, on.slide: Int) {
  <label class="slider">
    <span>{label}</span>
    <small>{reading}</small>
    <input
      type="range"
      aria-label={label}
      aria-valuetext={reading}
      min="0"
      max={last}
      value={position}
      on.input={on.slide(value)}
    />
  </label>
}

fn to_percent(share: F64) -> Int { (share * 100.0).round().to_int_clamped() }
