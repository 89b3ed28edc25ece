// Splits the tape into tracks by dynamic programming. It finds the fewest tracks, and among those
// splits, the one whose changes, taken together, keep furthest from the ends of their pauses.
//
// Neighboring tracks overlap by the steps that the followers take to cross. Always changing as late
// as possible would crowd each change against a sound, and would miss some splits altogether.
import ./faithful { is_shut }
import ./machine { Machine, ShiftSteps, steps_per_turn }
import ./misfit { Impossible, Misfit }
import ./score { Place }
import ./stack { is_valid_split }
import ./tape { Span, Tape }

// The best way found to play the song up to some step, with a track that ends there.
data Route { tracks: Size, risk: Size, previous_end: Size }

// The risk of a change with no silence to spare. It falls as the margin on both sides grows.
const greatest_risk = 1_000_000

type Search {
  strips: read Tape,
  shift: ShiftSteps,
  risks: List<Size?>,    // For each step, the risk of ending a track there, if one may end there.
  routes: List<Route?>,  // The same steps, as far as the search has got.
  reach: Size,           // The last step that has a route.
}

pub fn split(strips: Tape, places: [Place], box: Machine) -> List<Span> {
  require strips.steps() > 0  // An empty song is refused when it's read.
  claim if succeeds {
    is_valid_split(strips, result, box.shift_steps) and result.size <= box.tracks
  }

  // No split has fewer tracks, and if there's any that the box can hold, the song isn't refused.
  claim every other: List<Span> {
    if is_valid_split(strips, other, box.shift_steps) {
      if succeeds { result.size <= other.size } else { other.size > box.tracks }
    }
  }

  var search = Search {
    strips,
    shift: box.shift_steps,
    risks: risks_of_ending(strips, box.shift_steps),
    routes: [Route { tracks: 0, risk: 0, previous_end: 0 }],
    reach: 0,
  }

  search.explore()
  prove every other: List<Span> {
    if is_valid_split(strips, other, box.shift_steps) {
      search.reach == strips.steps() and search.has_route(search.reach, other.size)
    }
  } by {
    keeps_up_with(search, other, other.size - 1)
  }

  if search.reach < strips.steps() {
    fail Impossible { misfits: search.unbroken_phrases(places, box) }
  }

  spans = search.best_spans()
  if spans.size > box.tracks {
    last_played = search.reach_with(box.tracks)
    left_over = places.filter(place => place.end > last_played)
    fail Impossible {
      misfits: left_over.map(place => place.misfit(:out_of_tracks(spans.size, box.tracks))),
    }
  }

  spans
}

// Carries on a search that has stopped, and returns the phrases in each run that stops it. A run is
// a series of sounds with no pause between them that's long enough to change tracks in.
fn Search.unbroken_phrases(edit self, places: [Place], box: Machine) -> List<Misfit> {
  var misfits = List<Misfit>()
  while @reach < @strips.steps() {
    run = @skip_unbroken_run()
    (from_ms, to_ms) = (run.start * box.step_ms, run.end * box.step_ms)
    reason: misfit.Reason = if @strips.fits_one_turn(run) {
      :hemmed_in(from_ms, to_ms)
    } else {
      :no_pause(from_ms, to_ms, box.shift_steps * box.step_ms)
    }

    for place in places {
      if place.start < run.end and run.start < place.end { misfits.push(place.misfit(reason)) }
    }

    @explore()
  }

  misfits
}

// A track can end with the song, or where the valve has been shut for the whole of a shift.
fn risks_of_ending(strips: Tape, shift: ShiftSteps) -> List<Size?> {
  claim result.size == strips.steps() + 1
  claim every end, risk in result { (risk is not none) == may_end(strips, shift, end) }

  valve = strips.valve.heights
  var risks = List<Size?>(), shut_from = 0, shut_until = 0
  for step, height in valve {
    invariant risks.size == step and 0 <= shut_from <= step
    invariant shut_from == 0 or valve[shut_from - 1] > 0
    invariant every shut in shut_from..step { valve[shut] == 0 }

    if height > 0 {
      shut_from = step + 1
    } else if step == shut_from {
      shut_until = step + (valve[step..].find_where(later => later > 0) else valve.size - step)
    }

    margin = min(step - shift - shut_from, shut_until - 1 - step)
    risks.push(if step - shift >= shut_from { greatest_risk / (1 + margin) } else { none })
  }

  risks[strips.steps()] = 0
  risks
}

fn Search.span(self, previous_end: Size, end: Size) -> Span {
  Span { start: if previous_end == 0 { 0 } else { previous_end - @shift }, end }
}

// Goes on until the song ends, or a whole turn has passed with nowhere to change tracks.
fn Search.explore(edit self) {
  claim if (old self).is_exact() { @is_exact() }
  claim @routes.size >= @risks.size or @routes.size - @reach >= steps_per_turn
  claim @strips == old @strips and @shift == old @shift

  while @routes.size < @risks.size and @routes.size - @reach < steps_per_turn {
    route = @best_route_to(@routes.size)
    if route is not none { @reach = @routes.size }
    @routes.push(route)
  }
}

fn Search.best_route_to(self, end: Size) -> Route? {
  claim if @knows_endings() and 0 < end == @routes.size {
    is_best(@strips, @shift, @routes, end, result)
  }

  risk = try @risks[end]

  // The followers have to finish crossing onto a track before they start to leave it.
  latest = if end == @strips.steps() { end - 1 } else { end - @shift }
  var best: Route? = none
  for previous_end in max(0, end - steps_per_turn)..=latest {
    before = @routes[previous_end] else continue
    route = Route { tracks: before.tracks + 1, risk: before.risk + risk, previous_end }
    if best is some(other) and (other.tracks, other.risk) <= (route.tracks, route.risk) { continue }
    if @strips.fits_one_turn(@span(previous_end, end)) { best = route }
  }

  best
}

// Returns the run that stopped the search, and starts again in the silence after it, so that any
// later ones are reported too. Silence alone never stops it: two shifts and the longest way back
// for the piston come to less than a turn.
fn Search.skip_unbroken_run(edit self) -> Span {
  valve = @strips.valve.heights
  opened = @reach + (valve[@reach..].find_where(height => height > 0) else panic("it's a sound"))
  resumed = opened + (@risks[opened..].find_where(risk => risk is not none) else panic("songs end"))

  @routes.truncate(resumed)
  @routes.grow_to(resumed, none)
  while @routes.size < @risks.size and @risks[@routes.size] is not none {
    @reach = @routes.size
    @routes.push(Route { tracks: 0, risk: 0, previous_end: 0 })
  }

  last_open = valve[..resumed].find_last_where(height => height > 0) else panic("it was opened")
  Span { start: opened - 1, end: last_open + 1 }
}

fn Search.best_spans(self) -> List<Span> {
  proved require @is_exact() and @reach == @strips.steps() > 0
  claim is_valid_split(@strips, result, @shift)
  claim @routes[@reach] is some(route) and result.size == route.tracks

  var spans = List<Span>(), end = @reach
  while end > 0 {
    invariant end <= @reach
      and @routes[end] is some(left)
      and @routes[@reach] is some(whole)
      and left.tracks + spans.size == whole.tracks
    invariant if spans.size == 0 { end == @reach } else { spans[0].end == @reach }
    invariant every i, span in spans {
      is_track(@strips, @shift, if i + 1 < spans.size { spans[i + 1].end } else { end }, span.end)
        and span == @span(if i + 1 < spans.size { spans[i + 1].end } else { end }, span.end)
    }

    route = @routes[end] else panic("a route only continues another")
    spans.push(@span(route.previous_end, end))
    end = route.previous_end
  }

  spans.reverse()
  spans
}

fn Search.reach_with(self, tracks: Size) -> Size {
  @routes.find_last_where(route => route is some(found) and found.tracks <= tracks)
    else panic("the start takes no tracks")
}

// The rest is for claims.

spec fn may_end(strips: Tape, shift: Int, end: Int) -> Bool {
  end == strips.steps() or is_shut(strips.valve.heights, end - shift, end)
}

// Whether a track can end at one step, after the one before it has ended at another.
spec fn is_track(strips: Tape, shift: Int, previous_end: Int, end: Int) -> Bool {
  opaque
  start = if previous_end == 0 { 0 } else { previous_end - shift }
  0 <= start <= previous_end < end <= strips.steps()
    and may_end(strips, shift, end)
    and (end == strips.steps() or previous_end + shift <= end)
    and strips.fits_one_turn(Span { start, end })
}

spec fn continues(strips: Tape, shift: Int, routes: [Route?], end: Int, route: Route) -> Bool {
  route.previous_end < min(end, routes.size)
    and is_track(strips, shift, route.previous_end, end)
    and routes[route.previous_end] is some(before)
    and route.tracks == before.tracks + 1
}

// Going by way of `previous_end` wouldn't save a track.
spec fn is_no_worse(
  strips: Tape,
  shift: Int,
  routes: [Route?],
  end: Int,
  route: Route?,
  previous_end: Int,
) -> Bool {
  if 0 <= previous_end < routes.size
      and routes[previous_end] is some(before)
      and is_track(strips, shift, previous_end, end) {
    route is some(found) and found.tracks <= before.tracks + 1
  }
}

spec fn is_best(strips: Tape, shift: Int, routes: [Route?], end: Int, route: Route?) -> Bool {
  (if route is some(found) { continues(strips, shift, routes, end, found) })
    and every previous_end in 0..end {
      is_no_worse(strips, shift, routes, end, route, previous_end)
    }
}

spec fn Search.knows_endings(self) -> Bool {
  @risks.size == @strips.steps() + 1
    and every end, risk in @risks { (risk is not none) == may_end(@strips, @shift, end) }
}

// Every step so far has its best route. That's true until the search skips a run.
spec fn Search.is_exact(self) -> Bool {
  @knows_endings()
    and @reach < @routes.size <= @risks.size
    and (@routes[0] is some(start) and start.tracks == 0)
    and @routes[@reach] is not none
    and (every end in @reach + 1..@routes.size { @routes[end] is none })
    and every end in 1..@routes.size { is_best(@strips, @shift, @routes, end, @routes[end]) }
}

spec fn Search.has_route(self, end: Int, tracks: Int) -> Bool {
  0 <= end < @routes.size and @routes[end] is some(route) and route.tracks <= tracks
}

// Wherever one of a split's tracks ends, the search has got there with no more tracks.
proof fn keeps_up_with(search: Search, other: [Span], track: Int) {
  require search.is_exact(),
    is_valid_split(search.strips, other, search.shift),
    0 <= track < other.size
  require search.routes.size >= search.risks.size
    or search.routes.size - search.reach >= steps_per_turn
  claim search.has_route(other[track].end, track + 1)
  decreases track

  if track > 0 { keeps_up_with(search, other, track - 1) }
}
