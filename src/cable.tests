import math { tau }
import ./setup { Setting }
import ./space { mm }

type Length = Int where 100 <= it <= 2000
type HalfLife = Int where 500 <= it <= 20_000

test "the swing follows the formula for a damped pendulum" (
  length_mm: Length,
  half_life: HalfLife,
) {
  cable = Cable.new(length_mm * mm, half_life)
  decay = F64(2).ln() / (F64(half_life) / 1000.0)
  frequency = (9810.0 / F64(length_mm) - decay * decay).sqrt()
  var swing = Swing { position: 100 * mm }
  for tick in 1..=300 {
    _ = swing.advance(Motor.at_rest(0), cable)

    // A tick's speed is that of its middle, so the steps run half a tick ahead of the formula.
    time = (F64(tick) + 0.5) / 100.0
    angle = frequency * time
    expected = 100.0 * (-decay * time).exp() * (angle.cos() + decay / frequency * angle.sin())
    expect (F64(swing.position) / F64(mm) - expected).abs() < 2.0
  }

  expect (F64(period(length_mm * mm)) - 100.0 * tau * (F64(length_mm) / 9810.0).sqrt()).abs() < 1.01
}

test "a swing dies away" {
  var swing = Swing { position: 100 * mm }
  for _ in 0..6000 {
    _ = swing.advance(Motor.at_rest(0), Cable.new(250 * mm, 3000))
  }

  expect swing.position.abs() < mm / 100
}

type Offset = Int where -1_000_000_000 <= it <= 1_000_000_000
type AnyHalfLife = Int where 100 <= it <= 20_000
type WinchSpeed = Int where 0 <= it <= 1000

test "a rising claw stays within its widest swing" (
  offset: Offset,
  length_mm: Length,
  half_life: AnyHalfLife,
  speed: WinchSpeed,
) {
  var swing = Swing { position: i32(offset) }
  for tick in 1..=600 {
    length = max(length_mm * mm - tick * speed * space.mm_per_second, 100 * mm)
    _ = swing.advance(Motor.at_rest(0), Cable.new(length, half_life))
    expect swing.position.abs() <= widest_swing(offset.abs(), drift(tick))
    expect swing.position.abs() <= offset.abs() + offset.abs() / 512 + 50 * tick
  }
}

test "every cable that the settings allow is one that the widest swing is proved for" {
  cable = Cable.new(
    each(Setting.cable_length.low, Setting.height.high) * mm,
    each(Setting.swing_half_life.low, Setting.swing_half_life.high),
  )
  expect least_stiffness <= cable.stiffness < one / 100 and least_damping <= cable.damping
}

type Speed = Int where -30_000_000 <= it <= 30_000_000

test "a flock's lanes swing as they would alone" (
  offset: Offset,
  speed: Speed,
  length_mm: Length,
  half_life: AnyHalfLife,
) {
  cables = List.filled_by(8, tick => Cable.new((length_mm + tick) * mm, half_life))
  var flock = Flock {}, flight = Flight {}
  for k in 0..lanes {
    (flock.offsets[k], flock.speeds[k]) = (i32(offset / (k + 1)), i32(speed - k))
  }

  flock.fly(cables, edit flight)
  for k in 0..lanes {
    var swing = Swing { position: flock.offsets[k], speed: flock.speeds[k] }
    var path: List<Int> = [swing.position]
    for cable in cables {
      _ = swing.advance(Motor.at_rest(0), cable)
      path.push(swing.position)
    }

    expect swing == Swing { position: flight.end.offsets[k], speed: flight.end.speeds[k] }
    expect path.min() == Int(flight.least[k]) and path.max() == Int(flight.greatest[k])
  }
}

type Nanometers = Int where 100 * mm <= it <= 2000 * mm

test "a stiffness is what dividing gives" (length: Nanometers, half_life: AnyHalfLife) {
  centering = one + one * 1_386_294 / 1_000_000 * tick_ms / half_life / 2
  for longer in length..length + 100 * mm by 99_991 {
    expect Cable.new(longer, half_life).stiffness == gravity * one / longer * one / centering
  }
}
