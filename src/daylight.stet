// The three days before the trial.
import ./village { Shift }

pub const day_count = 3

// Times are in minutes after midnight.
pub const dawn = 6 * 60
pub const noon = 12 * 60
pub const dusk = 18 * 60

pub table Effort | minutes: Int {
  step           | 2
  question       | 30
  jug_of_ale     | 120
}

pub type Daylight { pub readonly day: Int = 1, pub readonly minute: Int = dawn }
  // The claims write out the rules' numbers, so that a slip in a constant can't change them too.
  claim 1 <= @day <= 3
  // The longest thing that can be begun before 18:00 takes two hours.
  claim 6 * 60 <= @minute < 20 * 60
  // So a walker's steps land exactly on noon and on dusk.
  claim @minute % 2 == 0

// Whether something that takes this long was begun before dusk, and the clock has moved by just
// that.
pub spec fn took(before: Daylight, after: Daylight, minutes: Int) -> Bool {
  before.minute < 18 * 60 and after.day == before.day and after.minute == before.minute + minutes
}

pub fn Daylight.new() -> Daylight { Daylight {} }

pub fn Daylight.is_dark(self) -> Bool {
  claim result == (@minute >= 18 * 60)

  @minute >= dusk
}

pub fn Daylight.is_last_day(self) -> Bool { @day == day_count }

pub fn shift_at(minute: Int) -> Shift {
  claim (result is :morning) == (minute < 12 * 60)

  if minute < noon { :morning } else { :afternoon }
}

pub fn Daylight.shift(self) -> Shift {
  claim (result is :morning) == (@minute < 12 * 60)

  shift_at(@minute)
}

// Returns false if it's too late to begin. Whatever is begun before dusk may be finished.
pub fn Daylight.spend(edit self, effort: Effort) -> Bool {
  claim result == (old @minute < dusk) and @day == old @day
  claim if result { @minute > old @minute } else { @minute == old @minute }
  claim if result { took(old self, self, effort.minutes) }

  if @is_dark() { return false }
  @minute += effort.minutes
  true
}

pub fn Daylight.pass_until(edit self, minute: Int) {
  proved require @minute <= minute <= 18 * 60 and minute % 2 == 0

  claim @day == old @day and @minute == minute

  @minute = minute
}

// Returns false on the last day, since the next morning is the trial.
pub fn Daylight.sleep(edit self) -> Bool {
  claim result == (old @day < 3)
  claim if result { @day == old @day + 1 and @minute == 6 * 60 } else { self == old self }

  if @is_last_day() { return false }
  (@day, @minute) = (@day + 1, dawn)
  true
}

// A talk that ran past dusk isn't taken out of tomorrow.
pub fn Daylight.minutes_left_today(self) -> Size {
  claim result == if @minute < 18 * 60 { 18 * 60 - @minute } else { 0 }

  if @is_dark() { 0 } else { dusk - @minute }
}

// The rest of today until dusk, and all of each later day.
pub fn Daylight.minutes_left(self) -> Size {
  claim result == (3 - @day) * 12 * 60 + if @minute < 18 * 60 { 18 * 60 - @minute } else { 0 }
  claim (result == 0) == (@day == 3 and @is_dark())

  @minutes_left_today() + (day_count - @day) * (dusk - dawn)
}

pub fn Daylight.time_of_day(self) -> Text { clock_time(@minute) }

pub fn clock_time(minute: Int) -> Text { "{minute / 60}:{(minute % 60).zero_pad(2)}" }

pub fn hours_and_minutes(total: Size) -> Text {
  hours = (total / 60).with_noun("hour", "hours")
  minutes = (total % 60).with_noun("minute", "minutes")
  if total < 60 { minutes } else if total % 60 == 0 { hours } else { "{hours} and {minutes}" }
}

test "a day has room for 360 steps, and there are three days" {
  var daylight = Daylight.new(), steps = 0
  loop {
    while daylight.spend(:step) { steps += 1 }
    if not daylight.sleep() { break }
  }

  expect steps == 3 * 360 and daylight.day == 3 and daylight.time_of_day() == "18:00"
}

test "a talk that begins before dusk may run past it" {
  var daylight = Daylight { minute: dusk - 2 }
  expect daylight.spend(:jug_of_ale) and daylight.time_of_day() == "19:58"
  expect not daylight.spend(:step)
}

test "the daylight that's left is just what could still be walked away" {
  var daylight = Daylight.new(), left = 36 * 60
  loop {
    expect daylight.minutes_left() == left
    if daylight.spend(:step) { left -= 2 } else if not daylight.sleep() { break }
  }

  expect left == 0
}

test "a talk that runs past dusk takes nothing from the later days" {
  expect Daylight { day: 2, minute: dusk + 118 }.minutes_left() == 12 * 60
  expect Daylight { day: 3, minute: dusk + 118 }.minutes_left() == 0
}

test "people change their work at noon" {
  expect Daylight { minute: noon - 2 }.shift() == :morning
  expect Daylight { minute: noon }.shift() == :afternoon
}
