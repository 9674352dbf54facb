// The quickest way to someone, by steps and by waiting.
//
// A path lists where the walker stands when they set out, and then after every two minutes. So a
// square that's repeated is a wait.
import ./daylight { Daylight, Effort }
import ./people { Person }
import ./village { Direction, Shift, Spot }

const pace = Effort.step.minutes

// The path ends at the minute of arrival, beside the post at which the person is then working.
pub data Journey { path: List<Spot>, arrival: Int, post: village.Post }

// A quickest path to every square that can be reached today. One search serves for everyone.
pub type Ways { departure: Int, paths: Map<Spot, List<Spot>> }

pub fn Ways.new(start: Spot, light: Daylight) -> Ways {
  var paths = Map<Spot, List<Spot>>(), frontier: List<Spot> = [start]
  paths[start] = [start]
  for elapsed in 0..light.minutes_left_today() / pace {
    minute = light.minute + elapsed * pace

    // The morning's posts are vacated, and it may be quicker to wait for that than to go around.
    if minute == daylight.noon { frontier = paths.keys() }
    frontier = spread(edit paths, frontier, elapsed, daylight.shift_at(minute))
  }

  Ways { departure: light.minute, paths }
}

// Takes one more step from each square of the frontier, and returns the squares that are new.
fn spread(
  edit paths: Map<Spot, List<Spot>>,
  frontier: [Spot],
  elapsed: Size,
  shift: Shift,
) -> List<Spot> {
  var found = List<Spot>()
  for spot in frontier {
    for direction in Direction.all {
      next = spot.toward(direction)
      if paths.has(next) or not next.is_open() or village.worker_at(next, shift) is not none {
        continue
      }

      paths[next] = with_wait(paths[spot], elapsed) + [next]
      found.push(next)
    }
  }

  found
}

// Stays at the end of the path until it has taken as long as this many steps.
fn with_wait(path: [Spot], steps: Int) -> List<Spot> {
  path + List.filled(max(steps + 1 - path.size, 0), path[path.size - 1])
}

// Returns none if they can't be reached before dusk.
pub fn Ways.journey_to(self, person: Person) -> Journey? {
  @catch_at(village.post(person, :morning), daylight.dawn, daylight.noon)
    else @catch_at(village.post(person, :afternoon), daylight.noon, daylight.dusk)
}

// Makes straight for a post that's kept between these times, and waits there if it's early.
fn Ways.catch_at(self, take post: village.Post, from: Int, until: Int) -> Journey? {
  nearest =
    try @paths.keys().filter(spot => spot.is_beside(post.spot)).min_by(spot => @paths[spot].size)
  path = with_wait(@paths[nearest], (from - @departure) / pace)
  arrival = @departure + (path.size - 1) * pace
  if arrival < until { Journey { path, arrival, post } } else { none }
}
