import ./protocol

fn matches(offer: Str, profile: Str) -> Bool {
  is_match(protocol.parse_advert("{offer} | Job").offer, protocol.parse_profile(profile))
}

test "a seeker needs every skill that the offer asks for" {
  expect matches("place=york skills=rust,sql", "skills=sql,go,rust")
  expect matches("place=york", "")
  expect not matches("place=york skills=rust,sql", each("", "skills=rust", "skills=go,sql"))
}

test "a job has to be somewhere that the seeker will commute to, or be remote" {
  expect matches("place=York", each("", "places=leeds,york"))
  expect not matches("place=york", each("places=", "places=leeds"))
  expect matches("place=york remote=yes", each("", "places=", "places=leeds"))
}

test "trips can take up to the seeker's limit, even in a remote job" {
  job = "place=york remote={each("yes", "no")}"
  expect matches("{job} travel=20", each("", "travel=20"))
  expect not matches("{job} travel=21", "travel=20")
  expect matches(job, "travel=0")
}
