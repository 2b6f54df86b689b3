import ./protocol

fn offer(terms: Str) -> Offer {
  protocol.parse_advert("hours=40 place=york {terms} | Job").offer
}

fn hourly(amount: Amount) -> Pay { Pay { amount, per: :hour } }

test "each requirement has one concession" {
  expect possible_for(offer("pay=25/hour travel=10 skills=rust,sql,SQL"), 10) == [
    :raise_pay(hourly(27.50)),
    :allow_part_time,
    :allow_remote,
    :end_travel,
    :drop_skill("rust"),
    :drop_skill("sql"),
  ]
}

test "what an offer already gives isn't a concession" {
  expect possible_for(offer("pay=25/hour part-time=yes remote=yes"), 0) == []
}

test "a longer week is a concession just when max-hours is under 40" {
  short = protocol.parse_advert("pay=25/hour hours=30 max-hours=39.99 place=york | Job").offer
  expect possible_for(short, 0) == [:allow_part_time, :allow_full_time, :allow_remote]

  eased = apply(short, :allow_full_time)
  expect eased == Offer { ..short, max_hours: 40 }
  expect possible_for(eased, 0) == [:allow_part_time, :allow_remote]
}

test "a raise is rounded up to a cent, and has to be one that could be published" {
  expect raised(hourly(10.01), 10) == hourly(11.02)
  expect raised(hourly(500_000_000), 100) == hourly(1_000_000_000)
  expect raised(hourly(500_000_000.01), 100) is none
  expect raised(hourly(0), 10) is none
}

test "a concession changes just one term" {
  strict = offer("pay=25/hour travel=10 skills=rust,sql")
  expect apply(strict, :raise_pay(hourly(30))) == offer("pay=30/hour travel=10 skills=rust,sql")
  expect apply(strict, :allow_part_time)
    == offer("pay=25/hour travel=10 skills=rust,sql part-time=yes")
  expect apply(strict, :allow_remote) == offer("pay=25/hour travel=10 skills=rust,sql remote=yes")
  expect apply(strict, :end_travel) == offer("pay=25/hour skills=rust,sql")
  expect apply(strict, :drop_skill("rust")) == offer("pay=25/hour travel=10 skills=sql")
}
