import ./grip

// There are few values, so that misses often tie or are on the same prize.
data Tried {
  prize: Int where 0 <= it <= 2,
  load: Int where 3 <= it <= 6,
  support: Int where 0 <= it <= 2,
}

fn plain_best(all: [Miss]) -> Miss? {
  all.first_where(
    one => all.all(
      other => one.forces.support * other.forces.load >= other.forces.support * one.forces.load
    )
  )
}

test "the best miss, on each prize and of all, is the first to bear the largest share" (
  tries: List<Tried>,
) {
  all = tries.map(it => Miss {
    hold: Hold { prize: it.prize, grip: grip.no_contact },
    forces: Forces { load: it.load, support: it.support },
  })

  var misses = Misses.new()
  for one in all { misses.note(one) }
  expect misses.best() == plain_best(all)
  for prize in 0..=2 {
    kept = misses.by_prize.filter(it => it.hold.prize == prize)
    expect kept.size <= 1 and kept.first() == plain_best(all.filter(it => it.hold.prize == prize))
  }
}
