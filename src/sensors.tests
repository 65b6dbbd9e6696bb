import ./samples { reading, standard_rules }

fn new_screen() -> Screen { Screen(standard_rules, field_capacity: 30) }

fn Screen.admit_dry(edit self, next: Reading) -> Doubt? {
  @admit(Sample { reading: next, wetting: 0 })
}

// The verdicts on one reading a day, in dry weather.
fn verdicts(values: [Points]) -> Text {
  var screen = new_screen(), words = List<Text>()
  for value in values {
    words.push(screen.admit_dry(reading(6, value))?.name else "ok")
    screen.end_day(0)
  }

  words.join(" ")
}

test "a reading outside the plausible range is distrusted" {
  expect verdicts([-999, 1.9, 2]) == "out_of_range out_of_range ok"
  expect verdicts([60.1, 60]) == "out_of_range ok"
}

test "a sensor is stuck from its third alike reading until it moves" {
  expect verdicts([20, 20.1, 20, 20.1, 19.9, 19]) == "ok ok stuck stuck ok ok"
  expect verdicts([20, 20, -999, 20]) == "ok ok out_of_range stuck"
}

test "a spike is distrusted, and the reading after it isn't" {
  expect verdicts([20, 40, 19]) == "ok jumped ok"
  expect verdicts([20, 25, 20, 14.9]) == "ok ok ok jumped"
}

test "a lasting fall is trusted once enough days have passed, and a lasting rise never is" {
  expect verdicts([34, 20, 20.5, 20]) == "ok jumped jumped ok"
  expect verdicts([20, 34, 34.5, 34]) == "ok jumped jumped jumped"
  expect verdicts([20] + List.filled(400, Points(26))) == "ok" + " jumped".repeat(400)
}

test "added water excuses a rise of its own size, but no fall" {
  value: Points = each(33, 33.1, 14.9)
  var screen = new_screen()
  screen.end_day(50)  // This came before the last reading's day, so it excuses nothing.
  expect screen.admit_dry(reading(6, 20)) is none
  screen.end_day(3)
  next = reading(6, value)
  expect screen.admit(Sample { reading: next, wetting: 5 })
    == if value == 33 { none } else { some(Doubt.jumped) }
}

test "a day uses each sensor's last trusted reading" {
  var screen = new_screen()
  for next in [reading(5, 18), reading(6, 20), reading(6, 31, "b"), reading(7, 55)] {
    _ = screen.admit_dry(next)
  }

  expect screen.readings_used() == [reading(6, 20), reading(6, 31, "b")]

  screen.end_day(0)
  expect screen.readings_used().is_empty()
}
