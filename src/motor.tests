type Rate = Int where 1 <= it <= 40
type Spot = Int where -500 <= it <= 500

test "a motor stops exactly at its target, without passing it" (
  speed: Rate,
  acceleration: Rate,
  target: Spot,
) {
  limits = Limits { speed, acceleration }
  var motor = Motor.at_rest(0)

  // The time at full speed, and then the time to speed up and to slow down.
  for _ in 0..target.abs() / speed + 2 * speed / acceleration + 4 {
    plainly = motor.approaching(target, limits)
    motor.seek(target, limits)
    expect motor == plainly
    expect min(0, target) <= motor.position <= max(0, target)
  }

  expect motor.rests_at(target)
}

type Push = left | right | neutral

test "a motor stays on its rail however it's pushed" (
  speed: Rate,
  acceleration: Rate,
  pushes: List<(Push, Rate)>,
) {
  limits = Limits { speed, acceleration }
  var motor = Motor.at_rest(0)
  for (push, ticks) in pushes {
    for _ in 0..ticks {
      match push {
        :left => motor.seek(-100, limits)
        :right => motor.seek(150, limits)
        :neutral => motor.brake(limits)
      }

      expect -100 <= motor.position <= 150
    }
  }
}

test "a motor speeds up, cruises and brakes" {
  var motor = Motor.at_rest(0), speeds = List<Int>()
  while not motor.rests_at(34) {
    motor.seek(34, Limits { speed: 7, acceleration: 3 })
    speeds.push(motor.speed)
  }

  expect speeds == [3, 6, 7, 7, 4, 4, 3, 0]
}
