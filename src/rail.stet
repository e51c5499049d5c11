// Where one hold of the stick can bring the gantry to rest, along each of its rails.
import ./cabinet { Cabinet }
import ./machine { Lean }
import ./motor { Limits, Motor }
import ./space { Bounds, cell_size, mm, tick_ms }

// Holding the stick one way for `ticks` brings the gantry to rest at `position`, `coast_ticks`
// after the stick is let go.
pub data Stop { position: Int, lean: Lean, ticks: Int, coast_ticks: Size }

// The time is negative for left or front.
pub fn Stop.hold_ms(self) -> Int { @lean * @ticks * tick_ms }

pub type Rail { stops: List<Stop> }

pub data Rails { x: Rail, y: Rail }

pub fn Rails.new(built: Cabinet) -> Rails {
  Rails {
    x: Rail.new(built.home.x, built.rail_start.x, built.rail_end.x, built.gantry),
    y: Rail.new(built.home.y, built.rail_start.y, built.rail_end.y, built.gantry),
  }
}

// Returns how long a player with no error holds the stick to the right and then to the back, to
// stop over the middle of these bounds. A time is negative for left or front.
pub fn Rails.ideal_holds_ms(self, target: Bounds) -> (Int, Int) {
  (x, y) = target.middle_mm()
  (@x.nearest(x * mm).hold_ms(), @y.nearest(y * mm).hold_ms())
}

// `start` and `end` are the cells where the rail ends.
fn Rail.new(home: Int, start: Int, end: Int, limits: Limits) -> Rail {
  var stops = List<Stop>()
  for (lean, last) in [(-1, start), (1, end)] {
    var gantry = Motor.at_rest(home * cell_size), ticks = 0
    loop {
      var coasting = copy gantry, coast_ticks = 0
      while coasting.speed != 0 {
        coasting.brake(limits)
        coast_ticks += 1
      }

      stops.push(Stop { position: coasting.position, lean, ticks, coast_ticks })
      if coasting.position == last * cell_size { break }
      machine.steer(edit gantry, lean, start, end, limits)
      ticks += 1
    }
  }

  Rail { stops }
}

// Returns the stop that's nearest to a position in nanometers, with the shortest hold if they tie.
pub fn Rail.nearest(self, position: Int) -> Stop {
  @stops.min_by(stop => ((stop.position - position).abs(), stop.ticks)) else panic("home is a stop")
}
