// These tests run the real main on a simulated network and clock.
import codec
import runtime
import sim
import server/scenarios {
  checkpoint, kill, move_clock, power_loss, send_sigterm, set_disk_fault, start, wait, write_bytes,
}
import ./scenes/data_helpers {
  data_files, expect_refused_start, read_data, saving_options, start_again, with_data,
}
import ./scenes/helpers {
  acme_token, both_tokens, job, listed_jobs, listed_postings, only_globex, publish, publish_many,
  receive, secret, send, send_all, set_clock, sign_in, sign_in_again, subscribe, subscribe_and_read,
  subscribe_group, terms, with_server,
}

with scenarios

test "the operator sets the minimum group size" {
  with_server(settings: ["--min-group", "2"], () => {
    subscribe("local", "")
    subscribe_group("distant", 2, "places=leeds")
    sign_in("acme")
    reply = send("acme", "publish {job} | Clerk").lines()
    expect reply[1..3] == ["reach withheld", "gain 2 remote=yes"]
  })
}

test "the server won't start with a minimum group of 1, which would withhold nothing" {
  with_server(() => {
    send_sigterm()
    refusal = scenarios.run_command("--listen 127.0.0.1:8090 --min-group 1")
    expect refusal.exit_code == 2 and refusal.stderr.contains("--min-group")
  })
}

test "what an employer was told stays so after a restart, and time runs on meanwhile" {
  with_data(() => {
    subscribe("ann", "skills=zither")
    sign_in("acme")
    for advert in ["open=30d raise=8 | Clerk", "open=30d | Filled", "open=2s | Brief", "| Temp"] {
      _ = publish("acme", "{job} {advert}")
    }

    _ = send("acme", "revise 1 {job} remote=yes raise=20 | Clerk")
    listed = send("acme", "list").lines()[0]
    expect send("acme", "close 2") == "closed 2\n"
    match each(0..3) {
      0 => kill()
      1 => power_loss()
      else => send_sigterm()
    }

    wait(3s)
    start_again()
    expect subscribe_and_read("new")
      == ["posting 1 from=acme {terms.replace("remote=no", "remote=yes")} | Clerk"]
    expect send("acme", "list") == "{listed}\nend\n"
    expect send("acme", "report 1").contains(" pay=30.00/hour\n")
    expect publish("acme", "{job} | Next") == 5
    expect scenarios.count_files_containing("Clerk") > 0
    expect scenarios.count_writes_containing("zither") == 0
  })
}

test "without --data, nothing is saved" {
  with_server(() => {
    sign_in("acme")
    expect publish("acme", "{job} open=1d | Clerk") == 1
    send_sigterm()
    start(["--listen", "127.0.0.1:8090"])
    expect subscribe_and_read("ann").is_empty() and scenarios.count_writes_containing("Clerk") == 0
  })
}

test "a change that can't be saved is refused, and uses no quota and no number" {
  with_data(settings: ["--daily-postings", "2"], () => {
    sign_in("acme")
    expect publish("acme", "{job} open=1d | Clerk") == 1
    expect subscribe_and_read("ann").size == 1
    listed = send("acme", "list")

    set_disk_fault(each(scenarios.DiskFault.full, scenarios.DiskFault.error))
    for request in [
      "publish {job} open=1d | New",
      "publish {job} | Temp",
      "revise 1 {job} | Typist",
      "close 1",
    ] {
      expect send("acme", request) == "error not saved\n"
    }

    expect receive("ann") == "" and send("acme", "list") == listed
    set_disk_fault(:ok)
    wait(2s)
    if each(false, true) {
      power_loss()
      start_again()
    }

    expect send("acme", "list") == listed
    expect publish("acme", "{job} | Temp") == 2
  })
}

test "a posting closes on time even if the disk is full" {
  with_data(() => {
    sign_in("acme")
    expect publish("acme", "{job} open=3s | Clerk") == 1
    expect subscribe_and_read("ann").size == 1
    set_disk_fault(:full)
    wait(4s)
    expect receive("ann") == "closed 1\n"
  })
}

test "setting the clock back doesn't reopen a posting" {
  with_data(() => {
    sign_in("acme")
    expect publish("acme", "{job} open=3s | Clerk") == 1
    wait(5s)
    kill()
    move_clock(-1h)
    start_again()
    expect send("acme", "list") == "end\n"
  })
}

const retiring_acme: List<Text> = [only_globex, "--retire", "acme"]

test "at the start, the postings of an employer who is retired are closed for good" {
  with_data(() => {
    for employer in ["acme", "globex"] {
      sign_in(employer)
      _ = publish(employer, "{job} open=30d | Clerk")
    }

    kill()
    start(saving_options + retiring_acme)
    expect subscribe_and_read("ann") == ["posting 2 from=globex {terms} | Clerk"]

    power_loss()
    start(saving_options + ["EMPLOYER_TOKENS=acme:{acme_token},globex:a-new-{secret}"])
    expect subscribe_and_read("bo") == ["posting 2 from=globex {terms} | Clerk"]
  })
}

test "the server won't start if it can't save those closings, or if its folder is in use" {
  with_data(() => {
    sign_in("acme")
    expect publish("acme", "{job} open=30d | Clerk") == 1
    expect scenarios.run_command("--listen 127.0.0.1:8091 --data board").exit_code == 3

    kill()
    set_disk_fault(:full)
    since = checkpoint()
    start(saving_options + retiring_acme)
    expect since.exit_codes() == [1] and since.was_logged("couldn't close the postings")
  })
}

// Acme has postings 1 and 2, and globex has 3.
fn with_stopped_board(scenario: fn()) {
  with_data(() => {
    for employer in ["acme", "globex"] { sign_in(employer) }
    for employer in ["acme", "acme", "globex"] { _ = publish(employer, "{job} open=30d | Clerk") }
    send_sigterm()
    scenario()
  })
}

// Starts the server with both tokens, and returns the numbers that acme's and globex's lists show.
fn listed_after_start() -> List<List<Int>> {
  start(saving_options + [both_tokens])
  ["acme", "globex"].map(employer => {
    sign_in_again(employer)
    listed_postings(employer).map(((id, _)) => id)
  })
}

fn no_token_for(name: Str, count: Int) -> Text {
  "the employer {name} has no token in EMPLOYER_TOKENS, but has open postings: {count}. Give it a token, or close them for good with --retire {name}"
}

test "a slip in EMPLOYER_TOKENS stops the server from starting, and closes nothing" {
  with_stopped_board(() => {
    capital = expect_refused_start([both_tokens.replace("acme:", "Acme:")], 2)
    expect capital.contains(no_token_for("acme", 2))
    space = expect_refused_start([both_tokens.replace(",", " ")], 2)
    expect space.contains(no_token_for("globex", 1))
    both = expect_refused_start(["EMPLOYER_TOKENS=initech:{acme_token}"], 2)
    expect both.contains(no_token_for("acme", 2)) and both.contains(no_token_for("globex", 1))
    expect not (capital + space + both).contains(secret)
    expect listed_after_start() == [[1, 2], [3]]
  })
}

test "retiring a name closes its postings and logs how many, unless it has a token" {
  with_stopped_board(() => {
    expect expect_refused_start([both_tokens, "--retire", "acme"], 2).contains("can't retire acme")

    since = checkpoint()
    start(saving_options + [only_globex, "--retire", "acme,initech"])
    expect since.was_logged("retired acme. Postings closed: 2")
    expect since.was_logged("retired initech. Postings closed: 0")
    expect listed_after_start() == [[], [3]]
    expect publish("acme", "{job} | Next") == 4
  })
}

test "a name whose postings have all expired needs no token" {
  with_data(() => {
    sign_in("acme")
    for time in ["1h", "2h"] { _ = publish("acme", "{job} open={time} | Clerk") }
    send_sigterm()
    move_clock(1h)
    expect expect_refused_start([only_globex], 2).contains(no_token_for("acme", 1))
    move_clock(1h)
    start(saving_options)
    expect subscribe_and_read("ann").is_empty()
  })
}

test "whatever the settings, a start only closes the postings of those whom it was told to retire" {
  with_stopped_board(() => {
    names = ["initech", each("acme", "Acme", "zeta"), each("globex", "globex.")]
    retired = each<List<Text>>([], ["acme"], ["ACME"], ["globex"], ["globex", "hooli", "acme"])
    tokens = names.map(name => "{name}:{secret}-{name}").join(",")
    option: List<Text> = if retired.is_empty() { [] } else { ["--retire", retired.join(",")] }

    since = checkpoint()
    start(saving_options + ["EMPLOYER_TOKENS={tokens}"] + option)
    may_start = ["acme", "globex"].all(name => names.has(name) != retired.has(name))
    expect since.exit_codes() == if may_start { [] } else { [2] }
    expect not since.was_logged(secret)

    expect listed_after_start() == [
      if may_start and retired.has("acme") { [] } else { [1, 2] },
      if may_start and retired.has("globex") { [] } else { [3] },
    ]
  })
}

test "whatever fails, a change that was confirmed stays, and one that was refused never shows" {
  with_data(() => {
    sign_in("acme")
    for description in ["Clerk", "Filled"] { _ = publish("acme", "{job} open=1d | {description}") }
    expect subscribe_and_read("ann").size == 2

    // Each request, the line that a seeker gets for it, and the list once it has been done.
    (request, notice, done) = each(
      ("publish {job} open=1d | New", "posting 3 ", "1 Clerk,2 Filled,3 New"),
      ("publish {job} | Temp", "posting 3 ", "1 Clerk,2 Filled"),
      ("revise 1 {job} | Typist", "revised 1 ", "1 Typist,2 Filled"),
      ("close 2", "closed 2", "1 Clerk"),
    )
    reply = simulate(() => write_bytes("acme", "{request}\n", 1m).bytes().utf8_lossy())
    seen = receive("ann")

    wait(2s)
    power_loss()
    start_again()
    after = listed_jobs().join(",")
    if reply == "error not saved\n" {
      expect seen == "" and after == "1 Clerk,2 Filled"
    } else if reply.ends_with("end\n") or reply == "closed 2\n" or seen.starts_with(notice) {
      expect after == done
      expect publish("acme", "{job} | Next") == if request.starts_with("publish") { 4 } else { 3 }
    } else {
      expect after == done or after == "1 Clerk,2 Filled"
    }
  })
}

test "the saved postings and the last number survive when the log is compacted" {
  with_data(settings: ["--daily-postings", "3000"], () => {
    sign_in("acme")
    for description in ["Clerk", "Typist", "Filled"] {
      _ = publish("acme", "{job} open=1d | {description}")
    }

    expect publish("acme", "{job} | Temp") == 4
    expect send("acme", "close 3") == "closed 3\n"

    // These come to over 4 MB, which is when the log is compacted.
    _ = send_all("acme", List.filled_by(2200, i => "revise 2 {job} | {i.zero_pad(2000)}"))
    expect scenarios.count_files_containing("Filled") == 0

    power_loss()
    start_again()
    expect listed_jobs() == ["1 Clerk", "2 {2199.zero_pad(2000)}"]
    expect publish("acme", "{job} | Next") == 5

    // The count of records survives too, so losing just the last one is noticed.
    expect publish("acme", "{job} open=1d | Latest") == 6
    send_sigterm()
    for name, contents in data_files() {
      end = contents.find_bytes("Latest") else continue
      scenarios.write_file("board/{name}", contents[..end])
    }

    expect expect_refused_start([], 4).contains("the log has lost changes")
  })
}

test "an advert that fails for lack of memory isn't open after a restart" {
  with_data(() => {
    sim.allow_panics(1)
    sign_in("acme")
    runtime.simulate_memory_shortage(true)
    reply = write_bytes("acme", "publish {job} open=1d | Clerk\n", 1s)
    expect reply.bytes() == "" and reply.is_closed()
    runtime.simulate_memory_shortage(false)

    sign_in_again("acme")
    expect listed_jobs() == []
    start_again()
    expect listed_jobs() == []
  })
}

test "a newcomer is turned away while memory is short" {
  with_server(() => {
    runtime.simulate_memory_shortage(true)
    expect send("ann", "subscribe") == "bye server full\n"
    runtime.simulate_memory_shortage(false)
    subscribe("bo", "")
  })
}

type Request = publish | publish_one_off | revise | close

type Trouble = nothing | short_memory | full_disk

type Steps = List<(Request, Trouble)> where it.size <= 5

fn Request.line(self, step: Int) -> Text {
  match self {
    :publish => "publish {job} open=1d | New-{step}"
    :publish_one_off => "publish {job} | Temp-{step}"
    :revise => "revise {step + 1} pay=30/hour hours=40 place=york open=2d | Revised"
    :close => "close {step + 1}"
  }
}

fn during(trouble: Trouble, scenario: fn()) {
  runtime.simulate_memory_shortage(trouble is :short_memory)
  if trouble is :full_disk { set_disk_fault(:full) }
  scenario()
  runtime.simulate_memory_shortage(false)
  set_disk_fault(:ok)
  wait(2s)
}

test "whichever requests fail, and why, a restart doesn't change the list" (steps: Steps) {
  with_data(() => {
    sim.allow_panics(steps.size)
    sign_in("acme")
    publish_many("acme", steps.size, "{job} open=1d | Clerk")
    for at, (request, trouble) in steps {
      during(trouble, () => { _ = send("acme", request.line(at)) })
      sign_in_again("acme")
    }

    listed = send("acme", "list")
    if each(false, true) { power_loss() }
    start_again()
    expect send("acme", "list") == listed
  })
}

// Postings 2 to 10 are open, and the server is still running.
fn with_ten_adverts(scenario: fn()) {
  with_data(() => {
    sign_in("acme")
    for number in 1..=10 { _ = publish("acme", "{job} open=30d | Job {number}") }
    expect send("acme", "close 1") == "closed 1\n"
    scenario()
  })
}

test "after a clean stop, a data file that's cut short is refused" {
  with_ten_adverts(() => {
    send_sigterm()
    scenarios.write_file("board/postings.0", read_data("postings.0")[..500])
    _ = expect_refused_start([], 4)
  })
}

type Damage = cut | flip | remove

// The log ends in zeros, as room to grow, so `at` picks from what comes before them.
fn damage(name: Str, kind: Damage, at: u16) {
  var contents = read_data(name)
  position = Int(at) / 8 % ((contents.find_last_where(byte => byte != 0) else 0) + 1)
  match kind {
    :cut => contents.truncate(position)
    :flip => contents[position] ^= 1 << (at % 8)
    :remove => return scenarios.remove_file("board/{name}")
  }

  scenarios.write_file("board/{name}", contents)
}

// Starts the server, and expects postings 2 to 10 with 11 to come, or else a refusal that's
// repeated and changes no file. Returns whether it started.
fn starts_whole_or_is_refused() -> Bool {
  files = data_files()
  since = checkpoint()
  start(saving_options)
  if not since.exit_codes().is_empty() {
    _ = expect_refused_start([], 4)
    expect since.exit_codes() == [4, 4] and data_files() == files
    return false
  }

  sign_in_again("acme")
  expect listed_jobs() == List.filled_by(9, i => "{i + 2} Job {i + 2}")
  expect publish("acme", "{job} | Next") == 11
  true
}

test "after a clean stop, no damage to a file loses a confirmed change" (at: u16) {
  with_ten_adverts(() => {
    send_sigterm()

    // A start that's refused mustn't make the next one any less careful.
    if each(false, true) {
      expect scenarios.run_command("{only_globex} {saving_options.join(" ")}").exit_code == 2
    }

    names = data_files().keys().sorted()
    damage(names[each(0..3) % names.size], each(Damage.all), at)
    _ = starts_whole_or_is_refused()
  })
}

test "a folder that isn't damaged starts, however the server ended" {
  with_ten_adverts(() => {
    match each(0..3) {
      0 => kill()
      1 => power_loss()
      else => send_sigterm()
    }

    expect starts_whole_or_is_refused()
  })
}

test "a copy that stopped partway through the log, and never got to the tally, is refused" {
  with_ten_adverts(() => {
    send_sigterm()
    scenarios.write_file("board/postings.0", read_data("postings.0")[..500])
    scenarios.remove_file("board/postings.count")
    expect not starts_whole_or_is_refused()

    // The operator may choose to go on with what's left.
    expect expect_refused_start([], 4).contains("echo 0 > postings.count")
    scenarios.write_file("board/postings.count", "0\n")
    start_again()
    expect listed_jobs().first() == "1 Job 1"
  })
}

test "a crash while the server starts or stops needs no repair by hand" {
  with_ten_adverts(() => {
    simulate(() => {
      send_sigterm()
      start(saving_options)
    })

    power_loss()
    expect starts_whole_or_is_refused()
  })
}

// What the version before the tally wrote for `publish {job} skills=sql<200B> open=30d | Clerk`.
fn with_old_folder(scenario: fn()) {
  parts = [
    "0a323138343231333439362031200a0a3230323939313634363920313520c110a1860408060fd85ddab374f632",
    "f888cb05f532df58d6759890c9b9beed2afa19a00f0082cc39efe619c409c00c9a0000614673716ce2808b19a0",
    "0f44796f726b45436c65726b01fb4a1e8673ae68fe66064461636d650a0a313533303333333937203d3131390a",
  ]
  log = codec.from_hex(parts.join("")) else panic("not hex")
  with_server(() => {
    send_sigterm()
    set_clock("2027-01-10T00:00:00Z")
    scenarios.write_file("board/postings.0", log + List.filled(69_632 - log.size, u8(0)))
    scenarios.write_file("board/postings.1", "\n{"-".repeat(62)}\n")
    scenario()
  })
}

const old_list = "open 1 closes=2027-02-08T13:18:44Z {terms}sql\u{200b} | Clerk\nend\n"

test "an older version's folder opens, whatever fails in the first start" {
  with_old_folder(() => {
    simulate(() => start(saving_options))
    power_loss()
    start(saving_options)
    sign_in("acme")
    expect send("acme", "list") == old_list
  })
}

test "an older version's folder is guarded once this version has stopped on it" {
  with_old_folder(() => {
    start(saving_options)
    send_sigterm()
    scenarios.write_file("board/postings.0", read_data("postings.0")[..50])
    expect expect_refused_start([], 4).contains("the log has lost changes")
  })
}

test "a posting that an older version saved with such a character is kept, and can be mended" {
  with_old_folder(() => {
    start(saving_options)
    sign_in("acme")
    expect send("acme", "list") == old_list
    expect send("acme", "revise 1 {job} skills=sql\u{200b} | Clerk")
      == "error skills has the character U+200B\n"
    expect send("acme", "revise 1 {job} skills=sql | Clerk").starts_with("revised 1\n")
    expect subscribe_and_read("ann", "skills=sql") == ["posting 1 from=acme {terms}sql | Clerk"]
  })
}
