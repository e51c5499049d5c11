// A motor that moves along one line. The gantry has two, and the winch is a third.
import ./space { Length, mm_per_second }

// In nanometers per tick, or per tick per tick. No setting gives more than 1000 mm/s does.
pub type Limit = Int where 0 < it <= 1000 * mm_per_second

pub data Limits { speed: Limit, acceleration: Limit }

pub type Motor { pub readonly position: Length, pub readonly speed: Length }

pub fn Motor.at_rest(position: Int) -> Motor { Motor { position, speed: 0 } }

pub fn Motor.rests_at(self, position: Int) -> Bool { @speed == 0 and @position == position }

// Runs for one tick, and slows down as hard as the limits allow.
pub fn Motor.brake(edit self, limits: Limits) {
  claim obeys(limits, old self, self)

  @run(0, limits)
}

// Runs for one tick toward the target, as fast as it can while still being able to stop there.
pub inline fn Motor.seek(edit self, target: Int, limits: Limits) {
  claim obeys(limits, old self, self)

  wanted = if target >= @position {
    approach_speed(target - @position, @speed, limits)
  } else {
    -approach_speed(@position - target, -@speed, limits)
  }

  @run(wanted, limits)
}

// Runs for one tick at the speed nearest to the wanted one that the limits allow.
fn Motor.run(edit self, wanted: Int, limits: Limits) {
  allowed = wanted.clamp(-limits.speed, limits.speed)
  @speed += (allowed - @speed).clamp(-limits.acceleration, limits.acceleration)
  @position += @speed
}

// `speed` is negative if the motor is moving away from its target.
inline fn approach_speed(distance: Length, speed: Length, limits: Limits) -> Int {
  tested claim same as plain_approach_speed

  // Most of the time a motor is cruising far from its target, or has arrived. Those need no
  // division.
  ahead = speed + limits.acceleration
  if speed == limits.speed and ahead * ahead <= 2 * limits.acceleration * distance { return speed }
  if distance == 0 and speed == 0 { return 0 }
  plain_approach_speed(distance, speed, limits)
}

fn plain_approach_speed(distance: Length, speed: Length, limits: Limits) -> Int {
  faster = min(speed + limits.acceleration, limits.speed)
  if faster <= 0 or can_stop(faster, distance, limits) { return faster }
  if speed > 0 and can_stop(speed, distance, limits) { return speed }

  // The motor can stop dead from one tick's acceleration, so it never has to go slower than that.
  max(speed - limits.acceleration, min(distance, limits.acceleration))
}

// Returns true if one tick at this speed, and then full braking, stays within the distance.
fn can_stop(speed: Int, distance: Int, limits: Limits) -> Bool {
  braking_ticks = speed / limits.acceleration
  (braking_ticks + 1) * (2 * speed - braking_ticks * limits.acceleration) <= 2 * distance
}

spec fn obeys(limits: Limits, before: Motor, after: Motor) -> Bool {
  after.position == before.position + after.speed
    and -limits.acceleration <= after.speed - before.speed <= limits.acceleration
    and if -limits.speed <= before.speed <= limits.speed {
      -limits.speed <= after.speed <= limits.speed
    } else {
      true
    }
}
