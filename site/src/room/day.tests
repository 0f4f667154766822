test "the light falls to the right in the morning, straight at one, and to the left later" {
  middle = point(0.0, 95.0)
  expect Sun.at(13.0).landing(middle) == Spot { x: 0.0, depth: 190.0 }
  expect Sun.at(10.0).landing(middle).x.is_near(65.875, 0.001)
  expect Sun.at(16.0).landing(middle).x.is_near(-65.875, 0.001)
}

test "a ray can be followed back to where it came in" {
  hour = each(7.5, 13.0, 18.0, 23.0)
  through = point(-120.0, 310.0)
  expect (Sun.at(hour).source(Sun.at(hour).landing(through)) - through).length() < 0.001
}

test "the moon is bright but not warm" {
  expect [7.0, 12.0, 19.0, 1.0].map(hour => Sun.at(hour).warmth()) == [0.0, 1.0, 0.0, 0.0]
  expect Sun.at(1.0).brightness() == 1.0
}

test "the night goes faster than the day, and runs on past midnight" {
  expect later(10.0, 25.0) == 11.0 and later(23.5, 2.0) == 0.5
}

test "the clock has twelve hours" {
  times = [0.0, 9.25, 12.0, 23.999].map(clock_text)
  expect times == ["12:00 am", "9:15 am", "12:00 pm", "11:59 pm"]
}
