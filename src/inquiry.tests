fn fresh() -> Inquiry { Inquiry.new(cases.deal(1)) }

test "a step takes two minutes, and walking into a fence takes none" {
  var inquiry = fresh()
  expect inquiry.walk(:south) is none
  expect inquiry.spot == village.lodging and inquiry.daylight.time_of_day() == "6:00"
  expect inquiry.walk(:north) is none
  expect inquiry.spot == Spot { x: 36, y: 8 } and inquiry.daylight.time_of_day() == "6:02"
}

test "walking into someone finds them" {
  var inquiry = fresh()
  expect inquiry.neighbor() is none
  inquiry.spot = Spot { x: 22, y: 12 }
  expect inquiry.neighbor() == :cuthbert and inquiry.walk(:west) == :cuthbert
  expect inquiry.spot == Spot { x: 22, y: 12 }
}

test "nobody walks after dusk, and the next day begins at the lodging" {
  var inquiry = fresh()
  while inquiry.daylight.spend(:long_talk) {}
  inquiry.spot = Spot { x: 5, y: 8 }
  _ = inquiry.walk(:east)
  expect inquiry.spot == Spot { x: 5, y: 8 }
  expect inquiry.sleep() and inquiry.spot == village.lodging and inquiry.daylight.day == 2
}
