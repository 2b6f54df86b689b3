import ./protocol

const full_time = "pay=25/hour hours=40"

fn matches(offer: Str, profile: Str) -> Bool {
  is_match(protocol.parse_advert("{offer} | Job").offer, protocol.parse_profile(profile))
}

test "a seeker needs every skill that the offer asks for" {
  expect matches("{full_time} place=york skills=rust,sql", "skills=sql,go,rust")
  expect matches("{full_time} place=york", "")
  expect not matches(
    "{full_time} place=york skills=rust,sql",
    each("", "skills=rust", "skills=go,sql"),
  )
}

test "a job has to be somewhere that the seeker will commute to, or be remote" {
  expect matches("{full_time} place=York", each("", "places=leeds,york"))
  expect not matches("{full_time} place=york", each("places=", "places=leeds"))
  expect matches("{full_time} place=york remote=yes", each("", "places=", "places=leeds"))
}

test "trips can take up to the seeker's limit, even in a remote job" {
  job = "{full_time} place=york remote={each("yes", "no")}"
  expect matches("{job} travel=20", each("", "travel=20"))
  expect not matches("{job} travel=21", "travel=20")
  expect matches(job, "travel=0")
}

// 25 an hour for 40 hours and 52 weeks is 52,000 a year.
test "pay is compared to the cent, whichever way each side gives it" {
  job = "place=york hours=40 pay={each("25/hour", "52000/year")}"
  expect matches(job, each("", "pay=25/hour", "pay=52000/year"))
  expect not matches(job, each("pay=25.01/hour", "pay=52000.01/year"))
}

test "a salary isn't rounded up to an hourly rate" {
  expect not matches("place=york hours=40 pay=51999.99/year", "pay=25/hour")
}

test "pay is converted by the job's own hours" {
  job = "place=york hours=37.5 pay={each("20/hour", "39000/year")}"
  expect matches(job, each("pay=20/hour", "pay=39000/year"))
  expect not matches(job, each("pay=20.01/hour", "pay=39000.01/year"))
}

test "the largest pay and the longest and shortest weeks don't overflow" {
  hours = each("0.01", "168")
  expect matches("place=york hours={hours} pay=1000000000/year", "pay=1000000000/year")
  expect matches("place=york hours=168 pay=1000000000/hour", "pay=1000000000/year")
  expect not matches("place=york hours=168 pay=1000000000/year", "pay=1000000000/hour")
}

test "the job's hours have to be in the seeker's range" {
  expect matches("{full_time} place=york", each("hours=40-40", "hours=0-40", "hours=40-50"))
  expect not matches("{full_time} place=york", each("hours=0-39.99", "hours=40.01-50"))
}

test "part time allows fewer hours but not more, and pays pro rata" {
  job = "place=york hours=40 part-time=yes pay={each("25/hour", "52000/year")}"
  expect matches(job, "hours=10-20 pay={each("25/hour", "26000/year")}")
  expect not matches(job, "hours=10-20 pay={each("25.01/hour", "26000.01/year")}")
  expect matches(job, "hours=10-60 pay=52000/year")
  expect not matches(job, each("hours=10-60 pay=52000.01/year", "hours=41-60"))
}

test "max-hours allows any longer week up to it, and a salary is still the pay for hours" {
  part_time = each("no", "yes")
  job = "place=york hours=20 max-hours=30 part-time={part_time} pay={each("26000/year", "25/hour")}"
  for seeker in ["pay=39000/year", "pay=25/hour hours=30-40", "pay=32500/year hours=10-25"] {
    expect matches(job, seeker)
  }

  for seeker in ["pay=39000.01/year", "pay=25.01/hour", "pay=32500.01/year hours=10-25"] {
    expect not matches(job, seeker)
  }

  expect not matches(job, "hours=30.01-40")
  expect matches(job, "hours=10-19") == (part_time == "yes")
}

test "the largest pay doesn't overflow when the shortest week may become the longest" {
  job = "place=york hours=0.01 max-hours=168 pay=1000000000/{each("hour", "year")}"
  expect matches(job, "hours=168-168 pay=1000000000/{each("hour", "year")}")
}
