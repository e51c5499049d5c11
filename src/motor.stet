// A motor that moves along one line. The gantry has two, and the winch is a third.
import ./space { mm_per_second }

// In nanometers per tick, or per tick per tick. No setting gives more than 1000 mm/s does.
pub type Limit = Int where 0 < it <= 1000 * mm_per_second

pub data Limits { speed: Limit, acceleration: Limit }

// Returns the speed that a motor reaches in one tick from rest.
pub fn Limits.crawl(self) -> Limit { min(@speed, @acceleration) }

// The largest cabinet is 2 m each way, so its places fit in 32 bits.
pub type Motor { pub readonly position: i32, pub readonly speed: i32 }

pub fn Motor.at_rest(position: Int) -> Motor { Motor { position: i32(position), speed: 0 } }

pub fn Motor.rests_at(self, position: Int) -> Bool { @speed == 0 and @position == position }

// Runs for one tick, and slows down as hard as the limits allow.
pub fn Motor.brake(edit self, limits: Limits) {
  claim obeys(limits, old self, self)

  if @speed != 0 { @run(0, limits) }
}

// Runs for one tick toward the target, as fast as it can while still being able to stop there.
pub inline fn Motor.seek(edit self, target: Int, limits: Limits) {
  claim obeys(limits, old self, self)

  // Once it's on its way up to the target, it doesn't dawdle or turn back.
  claim if old @position < target and (old @speed == 0 or old @speed >= limits.crawl()) {
    @speed >= limits.crawl() or @position >= target
  }

  // Stopping from a speed v takes less than (v + a)² / 2a, including one more tick at that speed.
  // Most of the time a motor has more room than that, or has arrived.
  room = 2 * limits.acceleration * (Int(i32(target)) - @position)
  plenty = (limits.speed + limits.acceleration) * (limits.speed + limits.acceleration)
  if room >= plenty and 0 <= @speed <= limits.speed {
    @speed = i32(min(@speed + limits.acceleration, limits.speed))
    @position += @speed
  } else if room <= -plenty and -limits.speed <= @speed <= 0 {
    @speed = i32(max(@speed - limits.acceleration, -limits.speed))
    @position += @speed
  } else if not @rests_at(target) {
    self = @approaching(target, limits)
  }
}

// Returns the motor after a tick of `seek`, whatever its speed.
fn Motor.approaching(self, target: Int, limits: Limits) -> Motor {
  claim obeys(limits, self, result)

  wanted = if target >= @position {
    approach_speed(target - @position, @speed, limits)
  } else {
    -approach_speed(@position - target, -@speed, limits)
  }

  var next = copy self
  next.run(wanted, limits)
  next
}

// Runs for one tick at the speed nearest to the wanted one that the limits allow.
fn Motor.run(edit self, wanted: Int, limits: Limits) {
  allowed = wanted.clamp(-limits.speed, limits.speed)
  @speed += i32((allowed - @speed).clamp(-limits.acceleration, limits.acceleration))
  @position += @speed
}

// `speed` is negative if the motor is moving away from its target.
fn approach_speed(distance: Int, speed: Int, limits: Limits) -> Int {
  faster = min(speed + limits.acceleration, limits.speed)
  if faster <= 0 or can_stop(faster, distance, limits) { return faster }
  if speed > 0 and can_stop(speed, distance, limits) { return speed }

  // The motor can stop dead from one tick's acceleration, so it never has to go slower than that.
  max(speed - limits.acceleration, min(distance, limits.acceleration))
}

// Returns true if one tick at this speed, and then full braking, stays within the distance.
fn can_stop(speed: Int, distance: Int, limits: Limits) -> Bool {
  braking_ticks = speed / limits.acceleration
  (braking_ticks + 1) * (2 * speed - braking_ticks * limits.acceleration) <= 2 * distance
}

pub spec fn obeys(limits: Limits, before: Motor, after: Motor) -> Bool {
  after.position == before.position + after.speed
    and -limits.acceleration <= after.speed - before.speed <= limits.acceleration
    and if -limits.speed <= before.speed <= limits.speed {
      -limits.speed <= after.speed <= limits.speed
    } else {
      true
    }
}
