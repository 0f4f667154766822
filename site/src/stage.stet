// The canvas, and the room that it shows.
import browser
import ./picture/camera { Camera }
import ./picture/cat_outline { CatOutline }
import ./picture/picture
import ./room/cord { Side }
import ./room/geometry { Point }
import ./room/hands { Hands }
import ./room/room { Room }
import ./room/target { Scenery, Target, target_at }
import ./room/tries { Tries }
import ./sound

// A hidden tab gets no frames, so a long gap counts as this many milliseconds.
const longest_frame = 100.0

// More pixels than this to a CSS pixel would cost frames, and look no better.
const top_density = 2.0

pub var room = first_room()
pub var tries = Tries()
var hands = Hands()
var cursor: Literal = "default"

// No proof stops this file from putting in a new room or an old copy, which would move the cat.
// Either would set the room's own clock back, behind the time that the frames have given it.
var seconds_given = 0.0
tested claim (@seconds_given - @room.seconds()).abs() < 0.005

// This has a name so that app.stet can rule out every other call of Room.new.
fn first_room() -> Room { Room() }

pub fn pull_cord(side: Side, pull: F64) { @room.pull_cord(side, pull) }
pub fn twist_to(twist: F64) { @room.wand.twist_to(twist) }
pub fn set_hour(hour: F64) { @room.set_hour(hour) }
pub fn strum() { @room.strum() }
pub fn toggle_peek() { @room.toggle_peek() }
pub fn nudge_peek(direction: Point) { @room.nudge_peek(direction) }
pub fn wedge_peephole() { @room.wedge_peephole() }
pub fn unwedge() { @room.unwedge() }
pub fn stroke_cat() { @room.stroke_cat() }

pub fn let_down() {
  for side in Side.all { pull_cord(side, 0.0) }
}

pub view Stage() {
  <canvas
    role="img"
    aria-label="A sunny room with blinds at the window and a cat on the floor"
    style.cursor={if @hands.is_pulling() { "grabbing" } else { @cursor }}
    on.mount={await animate(element)}
    on.pointerdown={press_pointer(event)}
    on.pointermove={move_pointer(event)}
    on.pointerup={@hands.lift(edit @room, event.id)}
    on.pointercancel={@hands.release(edit @room, event.id)}
    on.contextmenu={if @hands.is_holding() { event.prevent_default() }}
  ></canvas>
}

table cursor_over(target: Target) -> Literal {
  :cord(_) or :pencil(_) => "grab"
  :wand                  => "ew-resize"
  :cat or :slats         => "pointer"
  :floor(_) or :wall     => "default"
}

fn camera_for(width: F64, height: F64) -> Camera {
  Camera { width, height, follows_x: @room.figure.trailing_x }
}

fn target_under(at: Point, camera: Camera, cat: CatOutline) -> Target {
  scenery: Scenery = if cat.has(at) {
    :cat
  } else if camera.spot_under(at) is some(spot) {
    :floor(spot)
  } else {
    :wall
  }

  target_at(@room, at, camera.zoom(), scenery: scenery)
}

fn press_pointer(event: PointerEvent) {
  if event.button != 0 { return }
  camera = camera_for(event.width, event.height)
  at = camera.point_under(event.x, event.y)
  target = target_under(at, camera, CatOutline(camera, @room))
  @hands.press(edit @room, event.id, at, target, camera.zoom())
}

fn move_pointer(event: PointerEvent) {
  camera = camera_for(event.width, event.height)
  (to, cat) = (camera.point_under(event.x, event.y), CatOutline(camera, @room))

  // A quick finger can cross the cat between one event and the next.
  if @hands.finger_at(event.id) is some(from) and cat.last_fur(from, to) is some(fur) {
    @hands.drag(edit @room, event.id, fur, over: :cat)
  }

  target = target_under(to, camera, cat)
  @hands.drag(edit @room, event.id, to, over: target)
  @cursor = cursor_over(target)
}

// A button that's let go in another window is never reported.
task let_go_on_leaving {
  loop {
    await Window.wait_for(["blur"])
    @hands.release_all(edit @room)
  }
}

fn animate(canvas: HTMLCanvasElement) {
  pen = canvas.get_context("2d") else return
  var last_frame = await Window.next_frame()
  loop {
    paint(canvas, pen)
    now = await Window.next_frame()
    advance(min(now - last_frame, longest_frame) / 1000.0)
    last_frame = now
  }
}

fn advance(seconds: F64) {
  claim Room.advance.calls.size == 1
  claim before Room.advance(_, passed) { identical(passed, seconds) }

  @room.advance(seconds)
  @seconds_given += seconds
  sound.play(@room.take_noises(), seconds)
  @tries.notice(@room)
}

fn paint(canvas: HTMLCanvasElement, pen: CanvasRenderingContext2D) {
  camera = camera_for(F64(canvas.client_width), F64(canvas.client_height))
  if camera.zoom() <= 0.0 { return }
  density = min(window.device_pixel_ratio, top_density)
  width = (camera.width * density).to_int_clamped()
  height = (camera.height * density).to_int_clamped()
  if canvas.width != width { canvas.width = width }
  if canvas.height != height { canvas.height = height }
  picture.paint(pen, camera, density, @room)
}
