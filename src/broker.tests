// Compares the broker with a plain model, which is written from SPEC.md and README.md and calls
// none of the code's rules. Each term has few values, so that seekers and jobs often nearly match.
import random
import ./protocol

const min_group = 2
const all_skills: List<Text> = ["rust", "sql"]
const all_places: List<Text> = ["york", "leeds"]

// `cents` are per year if `is_yearly`, and otherwise per hour.
data Wage { cents: Int, is_yearly: Bool }

data Seeker {
  skills: List<Text>,
  wage: Wage,
  least: Int,
  most: Int,
  places: List<Text>,
  travel: Int,
}

data Job {
  skills: List<Text>,
  wage: Wage,
  hours: Int,
  is_part_time: Bool,
  place: Text,
  is_remote: Bool,
  travel: Int,
}

// ## The model

// Tries every week that the job allows.
fn suits(job: Job, seeker: Seeker) -> Bool {
  var has_good_week = false
  for hours in 1..=job.hours {
    is_allowed = job.is_part_time or hours == job.hours
    if is_allowed and seeker.least <= hours <= seeker.most and pays(job, hours, seeker.wage) {
      has_good_week = true
    }
  }

  has_good_week
    and job.skills.all(skill => seeker.skills.has(skill))
    and (job.is_remote or seeker.places.has(job.place))
    and job.travel <= seeker.travel
}

// Compares a year's earnings. What's wanted is whole cents, so rounding down changes nothing.
fn pays(job: Job, hours: Int, wanted: Wage) -> Bool {
  cents = job.wage.cents
  earned = if job.wage.is_yearly { cents * hours / job.hours } else { cents * hours * 52 }
  earned >= if wanted.is_yearly { wanted.cents } else { wanted.cents * hours * 52 }
}

// Each concession's name in a report, and the job with just that change.
fn variations(job: Job) -> List<(Text, Job)> {
  wage = Wage { ..job.wage, cents: job.wage.cents * 11 / 10 }
  var changed: List<(Text, Job)> = [
    ("pay={wage.words()}", Job { ..job, wage }),
    ("part-time=yes", Job { ..job, is_part_time: true }),
    ("remote=yes", Job { ..job, is_remote: true }),
    ("travel=0", Job { ..job, travel: 0 }),
  ]
  for skill in job.skills {
    changed.push(("drop-skill={skill}", Job { ..job, skills: job.skills.filter(s => s != skill) }))
  }

  changed.filter(((_, other)) => other != job)
}

fn expected_reply(id: Int, job: Job, seekers: [Seeker]) -> Text {
  reach = seekers.count(seeker => suits(job, seeker))
  gains =
    variations(job).map(((name, other)) => (name, seekers.count(s => suits(other, s)) - reach))
  var reply = "published {id}\nreach {if reach < min_group { "withheld" } else { "{reach}" }}\n"
  for (name, gain) in gains.sorted_by(((_, gain)) => -gain) {
    if gain >= min_group { reply.add("gain {gain} {name}\n") }
  }

  for (name, gain) in gains {
    if gain < min_group { reply.add("gain withheld {name}\n") }
  }

  reply + "end\n"
}

// ## Inputs

fn pick<T: Copy + Owned>(edit rng: random.Rng, choices: [T]) -> T {
  choices[rng.below(choices.size)]
}

// These are equal in pairs, for a week of 20 or 40 hours, or after a raise of 10%.
fn random_wage(edit rng: random.Rng) -> Wage {
  cents = pick(edit rng, [2000, 2200, 2500, 20_800_00, 41_600_00, 45_760_00, 52_000_00])
  Wage { cents, is_yearly: cents > 2500 }
}

fn random_seeker(edit rng: random.Rng) -> Seeker {
  (least, most) = pick(edit rng, [(0, 20), (20, 30), (20, 40), (30, 50), (0, 168)])
  Seeker {
    skills: all_skills.filter(_ => rng.below(4) > 0),
    wage: random_wage(edit rng),
    least,
    most,
    places: all_places.filter(_ => rng.below(3) > 0),
    travel: pick(edit rng, [0, 10, 100]),
  }
}

fn random_job(edit rng: random.Rng) -> Job {
  Job {
    skills: all_skills.filter(_ => rng.below(2) == 0),
    wage: random_wage(edit rng),
    hours: pick(edit rng, [20, 30, 40]),
    is_part_time: rng.below(3) == 0,
    place: pick(edit rng, all_places),
    is_remote: rng.below(3) == 0,
    travel: pick(edit rng, [0, 10, 50]),
  }
}

fn Wage.words(self) -> Text {
  "{@cents / 100}.{(@cents % 100).zero_pad(2)}/{if @is_yearly { "year" } else { "hour" }}"
}

fn Seeker.words(self) -> Text {
  "skills={@skills.join(",")} pay={@wage.words()} hours={@least}-{@most} "
    + "places={@places.join(",")} travel={@travel}"
}

fn Job.words(self) -> Text {
  "skills={@skills.join(",")} pay={@wage.words()} hours={@hours} place={@place} travel={@travel} "
    + "part-time={if @is_part_time { "yes" } else { "no" }} "
    + "remote={if @is_remote { "yes" } else { "no" }} | Job"
}

test "deliveries and reports agree with the model, as seekers come and go" (seed: u32) {
  var rng = random.new(seed), state = Broker {}, tx = Tx.for_test()
  var seekers = Map<SeekerId, Seeker>()
  for posting_id in 1..=8 {
    for _ in 0..rng.below(20) {
      seeker = random_seeker(edit rng)
      seekers[state.subscribe(protocol.parse_profile(seeker.words()))] = seeker
    }

    for id in seekers.keys().filter(_ => rng.below(10) == 0) {
      state.unsubscribe(id)
      seekers.swap_remove(id)
    }

    job = random_job(edit rng)
    receipt = state.publish(edit tx, "acme", protocol.parse_advert(job.words()), min_group)
    expect protocol.format_receipt(receipt) == expected_reply(posting_id, job, seekers.values())
    for id, seeker in seekers {
      received = state.take_pending(id).postings.map(posting => posting.id)
      expect received == if suits(job, seeker) { [posting_id] } else { [] }
    }
  }
}
