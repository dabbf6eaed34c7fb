// A room as it plays out on the screen, in real time.
import ./aim { Aim }
import ./body { Body }
import ./camera { Camera }
import ./cat { gravity, step_seconds }
import ./coat { Coat }
import ./container { Percent }
import ./figure { Figure, Pose }
import ./leap { Leap }
import ./place { Place }
import ./polygon
import ./portrait { Portrait, Success }
import ./room { Room }
import ./vector { Vector }
import ./wall { Wall }

pub type Mood = watchful | intent | thrilled | squashed | content | asleep | unimpressed

pub type Playback {
  pub readonly place: Place,
  pub readonly room: Room,
  // This is none while the cat is on its perch.
  pub readonly leap: Leap? = none,
  pub readonly camera: Camera = Camera {},
  // The speed at which the cat ran into something, if it did so in the latest frame.
  pub readonly impact: F64? = none,
  walls: List<Wall>,
  pose: Pose,
  seconds: F64 = 0.0,
  // The time that has passed but is too short for a step of the physics.
  spare_seconds: F64 = 0.0,
}
  // A leap is always made among its own place's walls, and measured in its own place's container.
  claim identical(@room, @place.room())
  claim if @leap is some(attempt) {
    identical(attempt.container, @room.container) and identical(attempt.walls, @room.walls())
  }

pub fn Playback.new(place: Place) -> Playback {
  claim result.place == place and result.leap is none

  room = place.room()
  Playback { place, walls: room.walls(), pose: sitting_pose(room), room }
}

fn sitting_pose(room: Room) -> Pose {
  Pose.best(Body.sitting(room.seat()).outline(), room.walls(), room.facing())
}

pub fn Playback.return_to_perch(edit self) {
  @leap = none
  @pose = sitting_pose(@room)
}

pub fn Playback.launch(edit self, aim: Aim) {
  @return_to_perch()
  @leap = Leap(@room, aim)
}

pub fn Playback.fit(self) -> Percent? { @leap?.fit }
pub fn Playback.is_moving(self) -> Bool { @leap is not none and @fit() is none }

// There's a portrait just when the cat has settled with some of it inside.
pub fn Playback.portrait(self, aim: Aim, coat: Coat) -> Portrait? {
  claim (result is not none) == ((@fit() else 0) >= 1)
  claim if result is some(taken) {
    taken.ring == @leap?.cat.body.ring and taken.is_true_of(@place.room())
  }

  attempt = try @leap
  Portrait { fit: try Success.of(try attempt.fit), aim, ring: attempt.cat.body.ring, coat }
}

pub fn Playback.outline(self) -> List<Vector> {
  if @leap is some(attempt) {
    attempt.cat.body.outline()
  } else {
    Body.sitting(@room.seat()).outline()
  }
}

pub fn Playback.advance(edit self, seconds: F64) {
  @seconds += seconds
  @spare_seconds += seconds
  @impact = none
  while @spare_seconds >= step_seconds {
    @spare_seconds -= step_seconds
    @step()
  }

  @pose += (Pose.best(@outline(), @walls, @room.facing()) - @pose) * (1.0 - (-14.0 * seconds).exp())
  @camera += (@best_camera() - @camera) * (1.0 - (-3.5 * seconds).exp())
}

fn Playback.step(edit self) {
  if edit @leap is some(attempt) {
    (was_touching, speed) = (attempt.cat.is_touching, attempt.cat.velocity().length())
    _ = attempt.step()
    if attempt.cat.is_touching and not was_touching and speed > cat.startling_speed {
      @impact = speed
    }
  }
}

// The camera moves in once the cat is melting at the container.
fn Playback.best_camera(self) -> Camera {
  attempt = @leap else return Camera {}
  is_close = polygon.room_at(@outline(), @room.container.rim().middle()) < 100.0
  if attempt.cat.relaxation() < 0.5 or not is_close { return Camera {} }
  (low, high) = polygon.bounds(@outline() + @room.container.outline())
  Camera.close_up(low.toward(high, 0.5) - Vector(0.0, 10.0), @room.facing())
}

// `crouch` goes from 0 to 1, and flattens a cat that's winding up on its perch.
pub fn Playback.figure(self, crouch: F64 = 0.0) -> Figure {
  (seat, stretch) = (@room.seat(), 1.0 + 0.22 * crouch)
  outline = @outline().map(point => {
    seat + Vector((point.x - seat.x) * stretch, (point.y - seat.y) / stretch)
  })

  pose = Pose { ..@pose, head: @pose.head + Vector(0.0, 8.0 * crouch) }
  Figure(outline, pose, @walls, @room.facing(), swish: @seconds * 2.4)
}

pub fn Playback.mood(self) -> Mood {
  is_blinking = @seconds.floor_mod(4.0) > 3.85
  attempt = @leap else return if is_blinking { :content } else { :watchful }
  if attempt.fit is some(fit) {
    return if fit == 0 { :unimpressed } else { :asleep }
  }

  relaxation = attempt.cat.relaxation()
  if relaxation > 0.8 { :content } else if relaxation > 0.03 { :squashed } else { :thrilled }
}

// Where the cat's middle would be, at even times, until the cat first runs into something.
pub fn Playback.forecast(self, aim: Aim) -> List<Vector> {
  start = polygon.average(Body.sitting(@room.seat()).outline())
  velocity = aim.velocity(@room.facing())
  var path = List<Vector>()
  for tick in 1..64 {
    time = F64(tick) / 20.0
    point = start + velocity * time + Vector(0.0, gravity * time * time / 2.0)

    // A low leap skims its own perch, which doesn't count as running into it.
    radius = if (point - start).length() < 140.0 { 15.0 } else { 56.0 }
    if @walls.any(each => each.offset_to(point).length() < radius) { break }
    path.push(point)
  }

  path
}
