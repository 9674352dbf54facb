// The quickest way to someone, by steps and by waiting.
//
// A path lists where the walker stands when they set out, and then after every two minutes. So a
// square that's repeated is a wait.
part journeys_lemmas

import ./daylight { Daylight, Effort }
import ./people { Person }
import ./village { Direction, Shift, Spot, is_within_reach }

const pace = Effort.step.minutes

// The path ends at the minute of arrival, beside the post at which the person is then working.
pub data Journey { path: List<Spot>, arrival: Int, post: village.Post }

// A quickest path to every square that can be reached today. One search serves for everyone.
pub type Ways {
  pub readonly start: Spot,
  pub readonly departure: Int,
  paths: Map<Spot, List<Spot>>,
}
  claim 6 * 60 <= @departure < 20 * 60 and @departure % 2 == 0
  claim are_walks(@paths, @start, @departure)
  claim are_quickest(@paths, @start, @departure, (18 * 60 - @departure) / 2)

pub spec fn shift_of(minute: Int) -> Shift {
  if minute < 12 * 60 { :morning } else { :afternoon }
}

// A step goes one square, onto open ground where nobody is at work when it begins.
pub spec fn is_step(from: Spot, to: Spot, shift: Shift) -> Bool {
  (from.x - to.x).abs() + (from.y - to.y).abs() == 1
    and to.is_open()
    and every person: Person { village.post(person, shift).spot != to }
}

// Whether the path begins here, and goes on by a step or a wait every two minutes.
pub spec fn is_walk(path: [Spot], start: Spot, departure: Int) -> Bool {
  path.size > 0 and path[0] == start and every i in 1..path.size {
    path[i] == path[i - 1] or is_step(path[i - 1], path[i], shift_of(departure + 2 * (i - 1)))
  }
}

pub spec fn end_time(path: [Spot], departure: Int) -> Int { departure + 2 * (path.size - 1) }

// Whether it's a walk that ends before dusk, within a square of where the person is then at work.
pub spec fn reaches(path: [Spot], start: Spot, departure: Int, person: Person) -> Bool {
  minute = end_time(path, departure)
  is_walk(path, start, departure)
    and minute < 18 * 60
    and is_within_reach(path[path.size - 1], village.post(person, shift_of(minute)).spot)
}

// Whether the journey reaches the person when and where it says, and no walk does so sooner. There
// may be no journey only if no walk reaches them at all.
pub spec fn is_quickest(journey: Journey?, start: Spot, departure: Int, person: Person) -> Bool {
  is_true = if journey is some(found) {
    reaches(found.path, start, departure, person)
      and found.arrival == end_time(found.path, departure)
      and found.post == village.post(person, shift_of(found.arrival))
  } else {
    true
  }

  is_true and every walk: List<Spot> {
    if reaches(walk, start, departure, person) {
      journey is some(found) and found.arrival <= end_time(walk, departure)
    }
  }
}

pub fn Ways.new(start: Spot, light: Daylight) -> Ways {
  claim result.start == start and result.departure == light.minute

  var paths = Map<Spot, List<Spot>>(), frontier: List<Spot> = [start]
  paths[start] = [start]
  for elapsed in 0..light.minutes_left_today() / pace {
    invariant are_walks(paths, start, light.minute)
    invariant are_quickest(paths, start, light.minute, elapsed)
    invariant every _, path in paths { path.size <= elapsed + 1 }
    invariant every spot in frontier { paths.has(spot) }
    invariant every spot, _ in paths {
      frontier.has(spot)
        or (elapsed > 0 and is_explored(paths, spot, shift_of(light.minute + 2 * (elapsed - 1))))
    }

    minute = light.minute + elapsed * pace

    // The morning's posts are vacated, and it may be quicker to wait for that than to go around.
    if minute == daylight.noon { frontier = paths.keys() }
    spec before = paths
    frontier = spread(edit paths, frontier, elapsed, daylight.shift_at(minute))
    proof still_walks(before, paths, start, light.minute, elapsed)
    proof still_quickest(before, paths, start, light.minute, elapsed)
  }

  Ways { start, departure: light.minute, paths }
}

// Takes one more step from each square of the frontier, and returns the squares that are new.
fn spread(
  edit paths: Map<Spot, List<Spot>>,
  frontier: [Spot],
  elapsed: Size,
  shift: Shift,
) -> List<Spot> {
  proved require every spot in frontier {
    paths.get(spot) is some(path) and 0 < path.size <= elapsed + 1 and path[path.size - 1] == spot
  }

  claim has_grown(old paths, paths, elapsed, shift)
  claim every spot: Spot {
    result.has(spot) == (paths.has(spot) and not (old paths).has(spot))
  }

  claim every spot in frontier { is_explored(paths, spot, shift) }

  var found = List<Spot>()
  for at, spot in frontier {
    invariant has_grown(old paths, paths, elapsed, shift)
    invariant every other: Spot {
      found.has(other) == (paths.has(other) and not (old paths).has(other))
    }

    invariant every other in frontier[..at] { is_explored(paths, other, shift) }

    for tried, direction in Direction.all {
      invariant has_grown(old paths, paths, elapsed, shift)
      invariant every other: Spot {
        found.has(other) == (paths.has(other) and not (old paths).has(other))
      }

      invariant every other in frontier[..at] { is_explored(paths, other, shift) }
      invariant every way in Direction.all[..tried] {
        every next: Spot {
          if next.x == spot.x + way.dx
              and next.y == spot.y + way.dy
              and is_step(spot, next, shift) {
            paths.has(next)
          }
        }
      }

      next = spot.toward(direction)
      if paths.has(next) or not next.is_open() or village.worker_at(next, shift) is not none {
        continue
      }

      paths[next] = with_wait(paths[spot], elapsed) + [next]
      found.push(next)
    }
  }

  found
}

// Stays at the end of the path until it has taken as long as this many steps.
fn with_wait(path: [Spot], steps: Int) -> List<Spot> {
  proved require path.size > 0

  claim result.size == max(path.size, steps + 1)
  claim every i in 0..result.size { result[i] == path[min(i, path.size - 1)] }

  path + List.filled(max(steps + 1 - path.size, 0), path[path.size - 1])
}

// Returns none if they can't be reached before dusk.
pub fn Ways.journey_to(self, person: Person) -> Journey? {
  claim is_quickest(result, @start, @departure, person)

  @catch_at(village.post(person, :morning), daylight.dawn, daylight.noon)
    else @catch_at(village.post(person, :afternoon), daylight.noon, daylight.dusk)
}

// Makes straight for a post that's kept between these times, and waits there if it's early.
fn Ways.catch_at(self, post: village.Post, from: Int, until: Int) -> Journey? {
  proved require 0 <= from < until <= 18 * 60 and from % 2 == 0

  claim if result is some(journey) {
    is_walk(journey.path, @start, @departure)
      and is_within_reach(journey.path[journey.path.size - 1], post.spot)
      and journey.arrival == end_time(journey.path, @departure)
      and from <= journey.arrival < until
      and journey.post == post
  }

  claim every walk: List<Spot> {
    if is_walk(walk, @start, @departure)
        and is_within_reach(walk[walk.size - 1], post.spot)
        and from <= end_time(walk, @departure) < until {
      result is some(journey) and journey.arrival <= end_time(walk, @departure)
    }
  }

  beside = @paths.keys().filter(spot => spot.is_beside(post.spot))
  nearest = try beside.min_by(spot => @paths[spot].size)
  prove every spot, other in @paths {
    if is_within_reach(spot, post.spot) { @paths[nearest].size <= other.size }
  }

  path = with_wait(@paths[nearest], (from - @departure) / pace)
  arrival = @departure + (path.size - 1) * pace
  if arrival < until { Journey { path, arrival, post } } else { none }
}
