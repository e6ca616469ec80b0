// Lists the other timings that a crank allows, from the most even down.
//
// A timing is named by its skips, as in ./firing. An odd lineup has an even number of them, and an
// even lineup has an odd number. Adding skips never makes a timing more even, so each of the best
// few is one of the best few with two more skips at its end. That keeps the search small, however
// many cylinders there are.
import ./angles { TurnAngle, turn }
import ./firing { Timing, step_to }

// `skips` is ascending, and `extra` is half of what they add to the sum of the squared gaps.
data Candidate { skips: List<Size>, extra: Int }

// The best candidates so far. One whose extra reaches `cutoff` is too late to be among them.
type Shortlist { wanted: Int, candidates: List<Candidate> = [], cutoff: Int = Int.max_value() }

// Returns the `wanted` most even timings, or all of them if there are fewer. In each, the first
// piston to reach the top fires on the first turn, since swapping the turns changes nothing.
pub fn most_even_first(tops: [TurnAngle], wanted: Int) -> List<Timing> {
  require tops.size >= 1, wanted >= 1

  lineup = firing.line_up(tops)
  sorted_tops = lineup.map(cylinder => tops[cylinder])
  var shortlist = Shortlist { wanted }
  fewest_skips = 1 - tops.size % 2
  if fewest_skips == 0 {
    shortlist.offer(candidate(sorted_tops, []))
  } else {
    for place in 0..tops.size { shortlist.offer(candidate(sorted_tops, [place])) }
  }

  for skip_count in fewest_skips..tops.size by 2 {
    shortlist.trim()
    parents = shortlist.candidates.filter(each => each.skips.size == skip_count)
    for parent in parents { shortlist.offer_two_more(sorted_tops, parent.skips) }
  }

  shortlist.trim()
  shortlist.candidates.map(each => timing_with(tops, lineup, each.skips))
}

fn Shortlist.offer_two_more(edit self, sorted_tops: [TurnAngle], skips: [Size]) {
  start = if skips.last() is some(last) { last + 1 } else { 0 }
  for first in start..sorted_tops.size - 1 {
    partial = candidate(sorted_tops, copy skips + [first])
    for second in first + 1..sorted_tops.size {
      if partial.extra >= @cutoff { break }
      @offer(candidate(sorted_tops, partial.skips + [second]))
    }
  }
}

fn Shortlist.offer(edit self, take offered: Candidate) {
  if offered.extra >= @cutoff { return }
  @candidates.push(offered)
  if @candidates.size / 2 >= @wanted { @trim() }
}

fn Shortlist.trim(edit self) {
  @candidates.sort_by_int(each => each.extra)
  if @candidates.size >= @wanted {
    @candidates.truncate(@wanted)
    @cutoff = @candidates[@wanted - 1].extra
  }
}

// A run of skips leaves one long gap on the other turn, which each of them stretches by a step.
fn candidate(sorted_tops: [TurnAngle], take skips: List<Size>) -> Candidate {
  require skips.size < sorted_tops.size

  extra = skips.sum(skip => {
    var place = skip - 1, gap = step_to(sorted_tops, place)
    while skips.has(place.floor_mod(sorted_tops.size)) {
      place -= 1
      gap += step_to(sorted_tops, place)
    }

    gap * step_to(sorted_tops, skip + 1)
  })

  Candidate { skips, extra }
}

fn timing_with(tops: [TurnAngle], lineup: [Size], skips: [Size]) -> Timing {
  var timing: Timing = tops.map(top => top), is_on_second_turn = false
  for place, cylinder in lineup {
    if place > 0 and not skips.has(place) { is_on_second_turn = not is_on_second_turn }
    if is_on_second_turn { timing[cylinder] += turn }
  }

  timing
}
