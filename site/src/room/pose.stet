// The shapes that the cat takes, seen from the side and facing right. The floor is at y = 0.
import ./cat { Cat, Mood }
import ./geometry { Point, point }

pub data Pose {
  hip: Point,
  hip_size: F64,
  chest: Point,
  chest_size: F64,
  arch: F64,  // This is how far the back rises between them.
  head: Point,
  head_tilt: F64 = 0.0,
  eyes_open: F64 = 0.0,
  yawn: F64 = 0.0,
  front_paw: Point,
  back_paw: Point,
  tail_middle: Point,
  tail_tip: Point,
  belly_up: F64 = 0.0,
  stride: F64 = 0.0,
}

pub Pose is vector

const loaf = Pose {
  hip: point(-27.0, 27.0),
  hip_size: 29.0,
  chest: point(20.0, 24.0),
  chest_size: 25.0,
  arch: 5.0,
  head: point(40.0, 54.0),
  eyes_open: 0.6,
  front_paw: point(52.0, 5.0),
  back_paw: point(-4.0, 4.0),
  tail_middle: point(-82.0, 5.0),
  tail_tip: point(-104.0, 24.0),
}

const curled = Pose {
  ..loaf,
  hip: point(-22.0, 28.0),
  hip_size: 30.0,
  chest: point(14.0, 23.0),
  arch: 12.0,
  head: point(41.0, 23.0),
  head_tilt: -0.3,
  eyes_open: 0.0,
  front_paw: point(60.0, 3.0),
  tail_middle: point(-36.0, -1.0),
  tail_tip: point(14.0, 1.0),
}

const sprawled = Pose {
  hip: point(-32.0, 22.0),
  hip_size: 25.0,
  chest: point(20.0, 21.0),
  chest_size: 23.0,
  arch: 5.0,
  head: point(56.0, 23.0),
  head_tilt: -0.95,
  front_paw: point(12.0, 66.0),
  back_paw: point(-62.0, 64.0),
  tail_middle: point(-86.0, 4.0),
  tail_tip: point(-118.0, 9.0),
  belly_up: 1.0,
}

const sitting = Pose {
  ..loaf,
  hip: point(-14.0, 27.0),
  chest: point(8.0, 58.0),
  chest_size: 22.0,
  arch: 2.0,
  head: point(12.0, 92.0),
  eyes_open: 0.42,
  front_paw: point(19.0, 4.0),
  back_paw: point(-6.0, 4.0),
  tail_middle: point(-68.0, 4.0),
  tail_tip: point(-92.0, 20.0),
}

const standing = Pose {
  hip: point(-32.0, 54.0),
  hip_size: 23.0,
  chest: point(25.0, 53.0),
  chest_size: 22.0,
  arch: 0.0,
  head: point(52.0, 76.0),
  eyes_open: 0.9,
  front_paw: point(27.0, 4.0),
  back_paw: point(-35.0, 4.0),
  tail_middle: point(-70.0, 94.0),
  tail_tip: point(-56.0, 128.0),
  stride: 1.0,
}

const bowing = Pose {
  ..standing,
  hip: point(-32.0, 60.0),
  chest: point(22.0, 25.0),
  arch: -10.0,
  head: point(46.0, 42.0),
  head_tilt: 0.25,
  eyes_open: 0.0,
  yawn: 1.0,
  front_paw: point(82.0, 4.0),
  stride: 0.0,
}

table pose_for(mood: Mood) -> Pose {
  :stretching          => bowing
  :walking             => standing
  :tempted             => Pose { ..loaf, head: point(40.0, 63.0), head_tilt: 0.22, eyes_open: 1.0 }
  :purring             => Pose { ..loaf, head: point(43.0, 58.0), head_tilt: 0.4, eyes_open: 0.0 }
  :watchful            => loaf
  :sulking             => sitting
  :dozing or :sleeping => curled
  :basking             => sprawled
}

// The cat as it looks now, part of the way from one pose to the next.
pub data Figure {
  pose: Pose = curled,
  facing: F64 = 1.0,      // This passes from 1 to -1 as the cat turns to the left.
  trailing_x: F64 = 0.0,  // This follows the cat without its starts and stops, for the camera.
}

pub fn Figure.follow(edit self, cat: Cat, mood: Mood, seconds: F64) {
  // A cat gets up much more briskly than it lies down.
  rate = if mood is :stretching | :walking | :tempted { 8.0 } else { 3.5 }
  @pose += (pose_for(mood) - @pose) * (rate * seconds)
  @facing += ((if cat.faces_left { -1.0 } else { 1.0 }) - @facing) * 9.0 * seconds
  @trailing_x += (cat.spot().x - @trailing_x) * 2.5 * seconds
}
