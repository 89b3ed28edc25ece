// Splits the tape into tracks by dynamic programming. It finds the fewest tracks, and among those
// splits, the one whose changes keep furthest from any sound.
//
// Neighboring tracks overlap by the steps that the followers take to cross. Always changing as late
// as possible would crowd each change against a sound, and would miss some splits altogether.
import ./machine { Machine, ShiftSteps, steps_per_turn }
import ./misfit { Impossible, Misfit }
import ./score { Place }
import ./tape { Span, Tape }

// The best way found to play the song up to some step, with a track that ends there.
data Route { tracks: Size, risk: Size, previous_end: Size }

// The risk of a change with no silence to spare. It falls as the margin on both sides grows.
const greatest_risk = 1_000_000

type Search {
  strips: read Tape,
  shift: ShiftSteps,
  risks: List<Size?>,    // For each step, the risk of ending a track there, if one may end there.
  routes: List<Route?>,  // The same steps, as far as the search has got.
  reach: Size,           // The last step that has a route.
}

pub fn split(strips: Tape, places: [Place], box: Machine) -> List<Span> {
  claim if succeeds { result.size <= box.tracks }

  var search = Search {
    strips,
    shift: box.shift_steps,
    risks: risks_of_ending(strips, box.shift_steps),
    routes: [Route { tracks: 0, risk: 0, previous_end: 0 }],
    reach: 0,
  }

  var misfits = List<Misfit>()
  search.explore()
  while search.reach < strips.steps() {
    stretch = search.skip_unbroken_stretch()
    reason = misfit.Reason.no_pause(
      stretch.start * box.step_ms,
      stretch.end * box.step_ms,
      box.shift_steps * box.step_ms,
    )

    for place in places {
      if place.start < stretch.end and stretch.start < place.end {
        misfits.push(place.misfit(reason))
      }
    }

    search.explore()
  }

  misfit.refuse_if_any(misfits)
  spans = search.best_spans()
  if spans.size > box.tracks {
    last_played = search.reach_with(box.tracks)
    left_over = places.filter(place => place.end > last_played)
    fail Impossible {
      misfits: left_over.map(place => place.misfit(:out_of_tracks(spans.size, box.tracks))),
    }
  }

  spans
}

// A track can end with the song, or where the valve has been shut for the whole of a shift.
fn risks_of_ending(strips: Tape, shift: ShiftSteps) -> List<Size?> {
  var risks = List<Size?>()
  for run in strips.valve.heights.chunks_by(height => height == 0) {
    for at, height in run {
      margin = min(at - shift, run.size - 1 - at)
      risks.push(if height == 0 and margin >= 0 { greatest_risk / (1 + margin) } else { none })
    }
  }

  risks[strips.steps()] = 0
  risks
}

fn Search.span(self, previous_end: Size, end: Size) -> Span {
  Span { start: if previous_end == 0 { 0 } else { previous_end - @shift }, end }
}

// Goes on until the song ends, or a whole turn has passed with nowhere to change tracks.
fn Search.explore(edit self) {
  while @routes.size < @risks.size and @routes.size - @reach < steps_per_turn {
    route = @best_route_to(@routes.size)
    if route is not none { @reach = @routes.size }
    @routes.push(route)
  }
}

fn Search.best_route_to(self, end: Size) -> Route? {
  risk = try @risks[end]

  // The followers have to finish crossing onto a track before they start to leave it.
  latest = if end == @strips.steps() { end - 1 } else { end - @shift }
  var best: Route? = none
  for previous_end in max(0, end - steps_per_turn)..=latest {
    before = @routes[previous_end] else continue
    route = Route { tracks: before.tracks + 1, risk: before.risk + risk, previous_end }
    if best is some(other) and (other.tracks, other.risk) <= (route.tracks, route.risk) { continue }
    if @strips.fits_one_turn(@span(previous_end, end)) { best = route }
  }

  best
}

// Returns the stretch that stopped the search, and starts again in the silence after it, so that
// any later ones are reported too. Silence alone never stops it: two shifts and the longest way
// back for the piston come to less than a turn.
fn Search.skip_unbroken_stretch(edit self) -> Span {
  valve = @strips.valve.heights
  opened = @reach + (valve[@reach..].find_where(height => height > 0) else panic("it's a sound"))
  resumed = opened + (@risks[opened..].find_where(risk => risk is not none) else panic("songs end"))

  @routes.truncate(resumed)
  @routes.grow_to(resumed, none)
  while @routes.size < @risks.size and @risks[@routes.size] is not none {
    @reach = @routes.size
    @routes.push(Route { tracks: 0, risk: 0, previous_end: 0 })
  }

  last_open = valve[..resumed].find_last_where(height => height > 0) else panic("it was opened")
  Span { start: opened - 1, end: last_open + 1 }
}

fn Search.best_spans(self) -> List<Span> {
  var spans = List<Span>(), end = @reach
  while end > 0 {
    route = @routes[end] else panic("a route only continues another")
    spans.push(@span(route.previous_end, end))
    end = route.previous_end
  }

  spans.reverse()
  spans
}

fn Search.reach_with(self, tracks: Size) -> Size {
  @routes.find_last_where(route => route is some(found) and found.tracks <= tracks)
    else panic("the start takes no tracks")
}
