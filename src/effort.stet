// What one kilometer takes out of one rider. It's all in whole joules and milliseconds, so a stage
// comes out the same on any machine.
import ./course { Gradient }
import ./roster { Style }

pub const full_tank = 1_000_000

// In joules.
pub type Energy = Int where 0 <= it <= full_tank

// How much of the wind a rider feels, in percent.
pub type Wind = Int where 1 <= it <= 100

// The milliseconds that a kilometer takes.
pub type Pace = Int where 30_000 <= it <= 1_000_000

const top_speed: Pace = 45_000  // Nobody sets a pace of over 80 km/h.
const crawl: Pace = 800_000     // Anyone can do this for nothing, even on the steepest road.

// Air drag is 0.17 newtons times the square of the speed in m/s. That's half the density of air,
// 1.2 kg/m³, times a drag area of about 0.28 m². A kilometer is 1,000 m, and is ridden at
// 1,000,000 / pace m/s. So each percent of the wind takes 0.17 × 1,000 × 1,000,000² / 100 joules,
// divided by the square of the pace.
const air_drag = 1_700_000_000_000

// In joules for each kilogram, over a kilometer. The tires hold back about 0.4% of the weight.
const rolling_resistance = 40

// In joules for each kilogram and each percent of gradient, which is a rise of 10 m at 9.8 m/s².
const climbing = 98

// The joules that go into the pedals over a kilometer. It's negative if the slope does more than is
// needed.
fn work(style: Style, gradient: Gradient, wind: Wind, pace: Pace) -> Int {
  air = air_drag * wind / (pace * pace)
  air + style.kilograms * (rolling_resistance + climbing * gradient)
}

// Work within a rider's easy watts is free. The rest comes out of their tank, and each joule of it
// costs more the harder they ride and the steeper the road. Uphill, speed follows power so closely
// that without that last part any attack would gain minutes a kilometer.
pub fn cost(style: Style, gradient: Gradient, wind: Wind, pace: Pace) -> Int {
  claim result >= 0

  needed = work(style, gradient, wind, pace)
  free = style.easy_watts * pace / 1_000
  if needed <= free { return 0 }

  strain = (needed - free) * needed / free
  strain * (4 + max(gradient, 0)) / 4
}

// What a rider is willing to spend: so many joules a second, up to all that they have.
pub data Budget { watts: Size, energy: Energy }

fn Budget.covers(self, joules: Int, pace: Pace) -> Bool {
  joules <= @energy and joules * 1_000 <= @watts * pace
}

pub fn fastest_pace(style: Style, gradient: Gradient, wind: Wind, budget: Budget) -> Pace {
  claim cost(style, gradient, wind, result) <= budget.energy

  var too_fast: Pace = top_speed - 1, affordable: Pace = crawl
  while affordable - too_fast > 1 {
    pace = (too_fast + affordable) / 2
    if budget.covers(cost(style, gradient, wind, pace), pace) {
      affordable = pace
    } else {
      too_fast = pace
    }
  }

  affordable
}

// The pace that a rider can hold alone for nothing.
pub fn easy_pace(style: Style, gradient: Gradient) -> Pace {
  fastest_pace(style, gradient, 100, Budget { watts: 0, energy: 0 })
}

pub proof fn less_wind_never_costs_more(
  style: Style,
  gradient: Gradient,
  less: Wind,
  more: Wind,
  pace: Pace,
) {
  require less <= more

  claim cost(style, gradient, less, pace) <= cost(style, gradient, more, pace)
}

pub proof fn going_slower_never_costs_more(
  style: Style,
  gradient: Gradient,
  wind: Wind,
  fast: Pace,
  slow: Pace,
) {
  require fast <= slow

  claim cost(style, gradient, wind, slow) <= cost(style, gradient, wind, fast)

  a_larger_divisor_gives_less(air_drag * wind, air_drag * wind, fast * fast, slow * slow)
  (hard, easy) = (work(style, gradient, wind, fast), work(style, gradient, wind, slow))
  (little, much) = (style.easy_watts * fast / 1_000, style.easy_watts * slow / 1_000)
  prove easy <= hard and 0 < little <= much
  if easy > much {
    a_larger_divisor_gives_less((hard - little) * hard, (easy - much) * easy, little, much)
  }
}

proof fn a_larger_divisor_gives_less(more: Int, less: Int, small: Int, large: Int) {
  require 0 <= less <= more and 0 < small <= large

  claim less / large <= more / small
}
