// Compares the broker with a plain model, which is written from SPEC.md and README.md and calls
// none of the code's rules. In one run each term has few values, so that seekers and jobs often
// nearly match.
import random
import ./protocol

const all_skills: List<Text> = ["rust", "sql"]
const all_places: List<Text> = ["york", "leeds"]
const max_cents = 1_000_000_000_00

// Hours are in hundredths. Each end of a job's range, and of a seeker's, is 0 or one of these.
const all_weeks: List<Int> = [1, 7_25, 19_99, 20_00, 37_50, 37_51, 39_99, 40_00, 40_01, 168_00]

// `cents` are per year if `is_yearly`, and otherwise per hour.
data Wage { cents: Int, is_yearly: Bool }

// A field that's none is left out of the request.
data Seeker {
  skills: List<Text>?,
  wage: Wage?,
  hours: (Int, Int)?,
  places: List<Text>?,
  travel: Int?,
}

data Job {
  skills: List<Text>,
  wage: Wage,
  hours: Int,
  max_hours: Int,
  is_part_time: Bool,
  place: Text,
  is_remote: Bool,
  travel: Int,
  raise: Int,
}

// ## The model

fn suits(job: Job, seeker: Seeker) -> Bool {
  all_weeks.any(hours => suits_for(hours, job, seeker))
    and job.skills.all(skill => seeker.skills is some(skills) and skills.has(skill))
    and (job.is_remote or (seeker.places?.has(job.place) else true))
    and (seeker.travel.map(limit => job.travel <= limit) else true)
}

fn suits_for(hours: Int, job: Job, seeker: Seeker) -> Bool {
  (job.hours <= hours <= job.max_hours or (job.is_part_time and hours < job.hours))
    and (seeker.hours.map(((least, most)) => least <= hours <= most) else true)
    and (seeker.wage.map(wanted => pays(job, hours, wanted)) else true)
}

// Compares a year's earnings, in hundredths of a cent. What's wanted is a whole number of those, so
// rounding down changes nothing.
fn pays(job: Job, hours: Int, wanted: Wage) -> Bool {
  cents = job.wage.cents
  earned = if job.wage.is_yearly { cents * 100 * hours / job.hours } else { cents * hours * 52 }
  earned >= if wanted.is_yearly { wanted.cents * 100 } else { wanted.cents * hours * 52 }
}

fn Wage.with_raise(self, percent: Int) -> Wage {
  Wage { ..self, cents: @cents + (@cents * percent + 99) / 100 }
}

// Each concession's name in a report, and the job with just that change.
fn variations(job: Job) -> List<(Text, Job)> {
  wage = job.wage.with_raise(job.raise)
  var changed: List<(Text, Job)> = [
    ("pay={wage.words()}", Job { ..job, wage }),
    ("part-time=yes", Job { ..job, is_part_time: true }),
    (
      "max-hours=40",
      Job { ..job, max_hours: if job.max_hours < 40_00 { 40_00 } else { job.max_hours } },
    ),
    ("remote=yes", Job { ..job, is_remote: true }),
    ("travel=0", Job { ..job, travel: 0 }),
  ]
  for skill in job.skills {
    changed.push(("drop-skill={skill}", Job { ..job, skills: job.skills.filter(s => s != skill) }))
  }

  changed.filter(((_, other)) => other != job and other.wage.cents <= max_cents)
}

fn expected_reply(id: Int, job: Job, seekers: [Seeker], min_group: Int) -> Text {
  reach = seekers.count(seeker => suits(job, seeker))
  gains =
    variations(job).map(((name, other)) => (name, seekers.count(s => suits(other, s)) - reach))
  var reply = "published {id}\nreach {if reach < min_group { "withheld" } else { "{reach}" }}\n"
  for (name, gain) in gains.sorted_by(((_, gain)) => -gain) {
    if gain >= min_group { reply.add("gain {gain} {name}\n") }
  }

  for (name, gain) in gains {
    if gain < min_group { reply.add("gain withheld {name}\n") }
  }

  reply + "end\n"
}

// The line that a revision adds. Neither it nor the reach less it may give a small group's size.
fn expected_new_line(before: Job, after: Job, seekers: [Seeker], min_group: Int) -> Text {
  reach = seekers.count(seeker => suits(after, seeker))
  count = seekers.count(seeker => suits(after, seeker) and not suits(before, seeker))
  if count < min_group or reach - count < min_group { "new withheld" } else { "new {count}" }
}

fn expected_posting(id: Int, job: Job) -> Text {
  "posting {id} from=acme {job.terms().join(" ")} | Job\n"
}

// ## Inputs

// The few values that one run draws from.
data Market { hourly_cents: Int, weeks: List<Int>, raise: Int }

fn pick<T: Copy + Owned>(edit rng: random.Rng, choices: [T]) -> T {
  choices[rng.below(choices.size)]
}

fn usually<T: Owned>(edit rng: random.Rng, take value: T) -> T? {
  if rng.below(4) > 0 { some(value) } else { none }
}

fn random_market(edit rng: random.Rng) -> Market {
  Market {
    hourly_cents: pick(edit rng, [0, 1, 10_01, 25_00, rng.below(100_00), max_cents / 2]),
    weeks: List.filled_by(3, _ => pick(edit rng, all_weeks)),
    raise: pick(edit rng, [0, 10, 10, 100, rng.below(101), rng.below(101)]),
  }
}

// This is within a cent of the going rate or of the salary that it comes to, and may have the
// raise.
fn random_wage(edit rng: random.Rng, market: Market) -> Wage {
  salary = market.hourly_cents * pick(edit rng, market.weeks) * 52 / 100
  is_yearly = rng.below(2) == 0
  going = Wage { cents: if is_yearly { salary } else { market.hourly_cents }, is_yearly }
  cents = going.with_raise(pick(edit rng, [0, market.raise])).cents + pick(edit rng, [-1, 0, 0, 1])
  Wage { cents: cents.clamp(0, max_cents), is_yearly }
}

fn random_seeker(edit rng: random.Rng, market: Market) -> Seeker {
  most = pick(edit rng, market.weeks + [168_00])
  least = pick(edit rng, (market.weeks + [0, 0]).filter(hours => hours <= most))
  skills = all_skills.filter(_ => rng.below(4) > 0)
  wage = random_wage(edit rng, market)
  places = all_places.filter(_ => rng.below(3) > 0)
  travel = pick(edit rng, [0, 10, 99, 100])
  Seeker {
    skills: usually(edit rng, skills),
    wage: usually(edit rng, wage),
    hours: usually(edit rng, (least, most)),
    places: usually(edit rng, places),
    travel: usually(edit rng, travel),
  }
}

fn random_job(edit rng: random.Rng, market: Market) -> Job {
  var skills = all_skills.filter(_ => rng.below(2) == 0)
  rng.shuffle(edit skills)
  hours = pick(edit rng, market.weeks)
  longest = pick(edit rng, market.weeks.filter(week => week >= hours))
  Job {
    skills,
    wage: random_wage(edit rng, market),
    hours,
    max_hours: pick(edit rng, [hours, longest]),
    is_part_time: rng.below(3) == 0,
    place: pick(edit rng, all_places),
    is_remote: rng.below(3) == 0,
    travel: pick(edit rng, [0, 10, 11, 100]),
    raise: market.raise,
  }
}

// ## Requests

fn two_places(hundredths: Int) -> Text { "{hundredths / 100}.{(hundredths % 100).zero_pad(2)}" }

fn shortest(hundredths: Int) -> Text { two_places(hundredths).trim_suffix("0").trim_suffix(".0") }

fn Wage.words(self) -> Text {
  "{two_places(@cents)}/{if @is_yearly { "year" } else { "hour" }}"
}

fn Seeker.words(self) -> Text {
  fields = [
    @skills.map(skills => "skills={skills.join(",")}"),
    @wage.map(wage => "pay={wage.words()}"),
    @hours.map(((least, most)) => "hours={two_places(least)}-{two_places(most)}"),
    @places.map(places => "places={places.join(",")}"),
    @travel.map(travel => "travel={travel}"),
  ]
  fields.filter_map(field => field).join(" ")
}

// The fields as a posting shows them.
fn Job.terms(self) -> List<Text> {
  var terms: List<Text> = [
    "pay={@wage.words()}",
    "hours={shortest(@hours)}",
    "part-time={if @is_part_time { "yes" } else { "no" }}",
    "place={@place}",
    "remote={if @is_remote { "yes" } else { "no" }}",
    "travel={@travel}",
    "skills={@skills.join(",")}",
  ]
  if @max_hours > @hours { terms.insert(2, "max-hours={shortest(@max_hours)}") }

  terms
}

// The fields come in any order, and one that has its default value may be left out.
fn Job.words(self, edit rng: random.Rng) -> Text {
  defaults: List<Text> = ["part-time=no", "remote=no", "travel=0", "skills=", "raise=10"]
  var fields = @terms() + ["raise={@raise}"]
  fields.retain(field => not defaults.has(field) or rng.below(2) == 0)
  if @max_hours == @hours and rng.below(2) == 0 { fields.push("max-hours={two_places(@hours)}") }
  rng.shuffle(edit fields)
  "{fields.join(" ")} | Job"
}

// ## Tests

fn lines_of(queued: Backlog) -> List<Text> {
  List.filled_by(Size(queued.size()), at => protocol.format_notice(queued.at(at)))
}

// Returns all that the employer was told.
fn compare_with_model(seed: u32) -> Text {
  var rng = random.new(seed), state = Broker {}, tx = Tx.for_test()
  var seekers = Map<SeekerId, Seeker>(), owed = Map<SeekerId, Text>(), replies = ""
  market = random_market(edit rng)
  min_group = pick(edit rng, [2, 2, 3, 5, 8])
  max_seekers = pick(edit rng, [40, 1000, 1000, 1000])
  for posting_id in 1..=8 {
    for _ in 0..rng.below(20) {
      seeker = random_seeker(edit rng, market)
      admitted = state.subscribe(protocol.parse_profile(seeker.words()), max_seekers)
      expect (admitted is none) == (seekers.size == max_seekers)
      if admitted is some(id) { seekers[id] = seeker }
    }

    for id in seekers.keys().filter(_ => rng.below(10) == 0) {
      expect lines_of(state.unsubscribe(id)).join("") == (owed.get(id) else "")
      seekers.swap_remove(id)
    }

    job = random_job(edit rng, market)
    advert = protocol.parse_advert(job.words(edit rng))
    posting = Frozen.of(state.board.draft("acme", advert, Moment.epoch()) else panic("no room"))
    reply = protocol.format_receipt("published", state.publish(edit tx, posting, min_group))
    expect reply == expected_reply(posting_id, job, seekers.values(), min_group)
    replies.add(reply)

    // Some seekers let their postings pile up until a later round.
    for id, seeker in seekers {
      edit lines = owed.get_or_insert(id, "")
      if suits(job, seeker) { lines.add(expected_posting(posting_id, job)) }
      if posting_id < 8 and rng.below(3) == 0 { continue }
      expect lines_of(state.take_batch(id).notices).join("") == lines
      lines.clear()
    }
  }

  replies
}

test "deliveries and reports agree with the model, as seekers come and go" (seed: u32) {
  _ = compare_with_model(seed)
}

// A withheld figure would agree with the model even if its count were wrong.
test "the model's runs show a figure for every kind of concession" {
  lines = List.filled_by(20, seed => compare_with_model(u32(seed))).join("").lines()
  shown = lines.filter(line => line.starts_with("gain ") and not line.contains("withheld"))
  for kind in ["/hour", "/year", "part-time", "max-hours", "remote", "travel", "drop-skill"] {
    expect shown.count(line => line.contains(kind)) >= 3
  }
}

// ## Open postings

// A seeker who keeps what they're sent, as each posting's line without its first word.
data Reader { seeker: Seeker, holds: Map<Int, Text> = Map() }

// The broker, and beside it what README.md says that it should have. Time is in seconds.
data World {
  state: Broker = Broker {},
  readers: Map<SeekerId, Reader> = Map(),
  open: Map<Int, (Job, Int)> = Map(),  // Each job, and when it closes.
  last_id: Int = 0,
  now: Int = 0,
  words_read: Set<Text> = Set(),
  new_lines: List<Text> = [],
}

fn World.seekers(self) -> List<Seeker> { @readers.values().map(reader => reader.seeker) }

// Each seeker reads their queue, and has to end up with just the open postings that suit them.
// Returns the first word of every line.
fn World.read_all(edit self) -> List<Text> {
  var words = List<Text>()
  for id in @readers.keys() {
    edit reader = @readers.get(id) else panic("no reader")
    for line in lines_of(@state.take_batch(id).notices) { words.push(reader.read(line)) }

    var expected = Map<Int, Text>()
    for number, (job, _) in @open {
      if suits(job, reader.seeker) {
        expected[number] = expected_posting(number, job).trim_prefix("posting")
      }
    }

    expect reader.holds == expected
  }

  @words_read.extend(words)
  words
}

fn Reader.read(edit self, line: Str) -> Text {
  [word, number, ..] = line.words().list() else panic("not a notice: {line}")
  id = number.to_int() else panic("not a notice: {line}")
  rest = line.trim_prefix(word)
  held = @holds.swap_remove(id)
  match word {
    "posting" => expect held is none
    "revised" => expect held is some(before) and before != rest
    else => expect held is not none and line == "closed {id}\n"
  }

  if word != "closed" { @holds[id] = rest }
  word
}

fn World.advert(self, edit rng: random.Rng, job: Job, seconds: Int?) -> board.Advert {
  protocol.parse_advert("{seconds.map(count => "open={count}s") else ""} {job.words(edit rng)}")
}

// `before` is the job that a revision replaces.
fn World.expect_reply(edit self, posting: Posting, id: Int, job: Job, before: Job? = none) {
  var tx = Tx.for_test()
  expected = expected_reply(id, job, @seekers(), 2)
  var lines = expected.lines().map(line => copy line)
  if before is some(replaced) {
    lines.insert(2, expected_new_line(replaced, job, @seekers(), 2))
    @new_lines.push(lines[2])
  }

  expect protocol.format_receipt("published", @state.publish(edit tx, Frozen.of(posting), 2))
    == "{lines.join("\n")}\n"
  stored = @state.board.find("acme", id) else panic("{id} isn't open")
  expect protocol.format_receipt("published", @state.report_on(stored, 2)) == expected
}

fn World.publish(edit self, edit rng: random.Rng, job: Job) {
  seconds = 1 + rng.below(20)
  posting = @state.board.draft("acme", @advert(edit rng, job, seconds), Moment.from_seconds(@now))
    else panic("no room")
  @last_id += 1
  @open[@last_id] = (job, @now + seconds)
  @expect_reply(posting, @last_id, job)
}

fn World.revise(edit self, edit rng: random.Rng, id: Int, job: Job) {
  (before, closes) = copy (@open.get(id) else panic("{id} isn't open"))
  seconds = pick(edit rng, [none, some(1 + rng.below(20))])
  current = @state.board.find("acme", id) else panic("{id} isn't open")
  posting = board.revised(current, @advert(edit rng, job, seconds), Moment.from_seconds(@now))
  @open[id] = (job, seconds.map(count => @now + count) else closes)
  @expect_reply(posting, id, job, before)
}

// Making one concession sends a new posting to just as many as it gains, and closes it for nobody.
fn World.concede(edit self, edit rng: random.Rng, id: Int) {
  (job, _) = @open.get(id) else panic("{id} isn't open")
  (_, eased) = rng.choice(variations(job)) else return
  gain = @seekers().count(seeker => suits(eased, seeker))
    - @seekers().count(seeker => suits(job, seeker))
  _ = @read_all()
  @revise(edit rng, id, eased)
  words = @read_all()
  expect words.count(word => word == "posting") == gain and not words.has("closed")
}

fn World.pass_time(edit self, seconds: Int) {
  var tx = Tx.for_test()
  now = @now + seconds
  @now = now
  @open.retain((_, (_, closes)) => closes > now)
  @state.close(edit tx, @state.board.expired(Moment.from_seconds(now)))
}

fn run_open_postings(seed: u32) -> World {
  var rng = random.new(seed), world = World {}, tx = Tx.for_test()
  market = random_market(edit rng)
  for _ in 0..80 {
    chosen = pick(edit rng, world.open.keys() + [0])
    match rng.below(12) {
      0..=3 => {
        seeker = random_seeker(edit rng, market)
        id = world.state.subscribe(protocol.parse_profile(seeker.words()), 1000)
          else panic("no room")
        world.readers[id] = Reader { seeker }
      }
      4 => _ = world.read_all()
      5 => world.pass_time(rng.below(5))
      _ if chosen == 0 => world.publish(edit rng, random_job(edit rng, market))
      6 => {
        world.open.swap_remove(chosen)
        world.state.close(edit tx, [chosen])
      }
      7 | 8 => world.concede(edit rng, chosen)
      else => world.revise(edit rng, chosen, random_job(edit rng, market))
    }
  }

  _ = world.read_all()
  world
}

test "whatever is opened, revised and closed, each seeker holds just what suits them" (seed: u32) {
  _ = run_open_postings(seed)
}

test "most of those runs send every kind of line" {
  expect List
      .filled_by(20, seed => run_open_postings(u32(seed)))
      .count(world => world.words_read.size == 3)
    > 10
}

// A withheld figure would agree with the model even if its count were wrong.
test "those runs often show how many a revision was new to" {
  lines =
    List.filled_by(20, seed => run_open_postings(u32(seed))).flat_map(world => world.new_lines)
  expect lines.count(line => line != "new withheld") >= 10
}
