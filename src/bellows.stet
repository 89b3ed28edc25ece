// The bellows have two chambers. The spring squeezes a small feeder into a reservoir, whose sprung
// lid keeps up the pressure while the feeder opens again. Each opening is one of the bird's
// breaths. Air is counted in nanoliters.
import ./fraction { Fraction }
import ./machine { BellowsMl, unwound_torque }

const nl_per_ml = 1_000_000
const feeder_nl = 4 * nl_per_ml
const breath_ms = 100

// What passes in a millisecond: through an open valve at full pressure, and out of the feeder under
// a fully wound spring with nothing pushing back.
const valve_nl_per_ms = 24_000
const feeder_nl_per_ms = 48_000

const empty_pressure = fraction.percent(60)

// The share of the spring's full torque that it takes to hold back full pressure.
const back_torque = fraction.percent(40)

// A latch holds the feeder until the reservoir has room for its next stroke.
type Feeder = latched | squeezing(left_nl: Size) | breathing(elapsed_ms: Size)

pub type Bellows {
  capacity_nl: Size,
  air_nl: Size,
  feeder: Feeder,
  pumped_nl: Size,  // This counts the air that it started with.
  sung_nl: Size,
}
  // All the air that's been sung was pumped in first, and the reservoir is never overfilled.
  claim @sung_nl + @air_nl == @pumped_nl
  claim @capacity_nl > 0 and @air_nl <= @capacity_nl
  claim if @feeder is :squeezing(left_nl) { @air_nl + left_nl <= @capacity_nl }
  claim if @feeder is :squeezing(left_nl) { 0 < left_nl <= feeder_nl }
  claim if @feeder is :breathing(elapsed_ms) { elapsed_ms < breath_ms }

// The box fills its reservoir before the cams start to turn.
pub fn Bellows.new(size: BellowsMl) -> Bellows {
  full = size * nl_per_ml
  Bellows { capacity_nl: full, air_nl: full, feeder: :latched, pumped_nl: full, sung_nl: 0 }
}

pub fn Bellows.fullness(self) -> Fraction { fraction.ratio(@air_nl, @capacity_nl) }

pub fn Bellows.pressure(self) -> Fraction {
  fraction.between(empty_pressure, fraction.one, @fullness())
}

// How far through a breath the feeder is, if it's taking one.
pub fn Bellows.breath(self) -> Fraction? {
  if @feeder is :breathing(elapsed_ms) { fraction.ratio(elapsed_ms, breath_ms) } else { none }
}

// Runs the feeder for a millisecond. While the valve is open it waits for room for a whole stroke,
// and while it's shut a short one will do.
pub fn Bellows.pump(edit self, torque: Fraction, opening: Fraction) {
  require torque > back_torque
  claim @sung_nl == old @sung_nl and @capacity_nl == old @capacity_nl

  // Even the weakest spring keeps a rest on course to fill the bellows.
  claim if opening == 0 and torque >= unwound_torque {
    @ms_to_fill() <= max(0, (old self).ms_to_fill() - 1)
  }

  match @feeder {
    :latched => {
      stroke_nl = min(@capacity_nl - @air_nl, feeder_nl)
      if stroke_nl == feeder_nl or (opening == 0 and stroke_nl > 0) {
        @feeder = :squeezing(stroke_nl)
      }
    }
    :squeezing(left_nl) => {
      drive = torque - fraction.times(back_torque, @pressure())
      pushed = min(left_nl, fraction.times(feeder_nl_per_ms, drive))
      @air_nl += pushed
      @pumped_nl += pushed
      @feeder = if pushed < left_nl { :squeezing(left_nl - pushed) } else { :breathing(0) }
    }
    :breathing(elapsed_ms) => @feeder = if elapsed_ms + 1 < breath_ms {
      :breathing(elapsed_ms + 1)
    } else {
      :latched
    }
  }
}

// Flow through a small hole goes as the square root of the pressure.
fn Bellows.demand_nl(self, opening: Fraction) -> Size {
  fraction.times(fraction.times(valve_nl_per_ms, opening), fraction.sqrt(@pressure()))
}

// Feeds the whistle for a millisecond. Returns false, and gives nothing, if there's too little air.
pub fn Bellows.blow(edit self, opening: Fraction) -> Bool {
  claim result == ((old self).demand_nl(opening) <= old @air_nl)
  claim @sung_nl == old @sung_nl + if result { (old self).demand_nl(opening) } else { 0 }
  claim @pumped_nl == old @pumped_nl and @capacity_nl == old @capacity_nl
  claim if opening == 0 { self == old self }

  wanted = @demand_nl(opening)
  if wanted > @air_nl { return false }
  @air_nl -= wanted
  @sung_nl += wanted
  true
}

// The rest is for claims.

// This far into a rest, the bellows are on course to fill in the time allowed for their size.
pub spec fn Bellows.has_rested(self, size: BellowsMl, rest_ms: Int) -> Bool {
  @capacity_nl == size * nl_per_ml and @ms_to_fill() <= max(0, 100 * size + 700 - rest_ms)
}

// The longest that a rest can take to fill the reservoir. At `unwound_torque`, the spring still
// pushes 14,000 nl a millisecond, so a stroke and its breath are over within 400 ms.
spec fn Bellows.ms_to_fill(self) -> Int {
  opaque

  claim 0 <= result <= 400 * (1 + @capacity_nl.ceil_div(feeder_nl))
  claim if result == 0 { @air_nl == @capacity_nl }

  (busy_ms, coming_nl) = match @feeder {
    :latched => (0, 0)
    :squeezing(left_nl) => (left_nl.ceil_div(14_000) + breath_ms, left_nl)
    :breathing(elapsed_ms) => (breath_ms - elapsed_ms, 0)
  }

  busy_ms + 400 * (@capacity_nl - @air_nl - coming_nl).ceil_div(feeder_nl)
}
