// These tests run the real main on a simulated network and clock.
import codec
import server/scenarios { checkpoint, kill, power_loss, send_sigterm, start }
import ./scenes/data_helpers {
  data_files, expect_refused_start, read_data, saving_options, start_again, with_data,
}
import ./scenes/helpers {
  job, listed_jobs, only_globex, publish, send, set_clock, sign_in, sign_in_again, subscribe,
  subscribe_and_read, subscribe_group, terms, with_server,
}

with scenarios

test "the operator sets the minimum group size" {
  with_server(settings: ["--min-group", "2"], () => {
    subscribe("local", "")
    subscribe_group("distant", 2, "places=leeds")
    sign_in("acme")
    reply = send("acme", "publish {job} | Clerk").lines()
    expect reply[1..3] == ["reach withheld", "gain 2 remote=yes"]
  })
}

test "the server won't start with a minimum group of 1, which would withhold nothing" {
  with_server(() => {
    send_sigterm()
    refusal = scenarios.run_command("--listen 127.0.0.1:8090 --min-group 1")
    expect refusal.exit_code == 2 and refusal.stderr.contains("--min-group")
  })
}

// Postings 2 to 10 are open, and the server is still running.
fn with_ten_adverts(scenario: fn()) {
  with_data(() => {
    sign_in("acme")
    for number in 1..=10 { _ = publish("acme", "{job} open=30d | Job {number}") }
    expect send("acme", "close 1") == "closed 1\n"
    scenario()
  })
}

test "after a clean stop, a data file that's cut short is refused" {
  with_ten_adverts(() => {
    send_sigterm()
    scenarios.write_file("board/postings.0", read_data("postings.0")[..500])
    _ = expect_refused_start([], 4)
  })
}

type Damage = cut | flip | remove

// The log ends in zeros, as room to grow, so `at` picks from what comes before them.
fn damage(name: Str, kind: Damage, at: u16) {
  var contents = read_data(name)
  position = Int(at) / 8 % ((contents.find_last_where(byte => byte != 0) else 0) + 1)
  match kind {
    :cut => contents.truncate(position)
    :flip => contents[position] ^= 1 << (at % 8)
    :remove => return scenarios.remove_file("board/{name}")
  }

  scenarios.write_file("board/{name}", contents)
}

// Starts the server, and expects postings 2 to 10 with 11 to come, or else a refusal that's
// repeated and changes no file. Returns whether it started.
fn starts_whole_or_is_refused() -> Bool {
  files = data_files()
  since = checkpoint()
  start(saving_options)
  if not since.exit_codes().is_empty() {
    _ = expect_refused_start([], 4)
    expect since.exit_codes() == [4, 4] and data_files() == files
    return false
  }

  sign_in_again("acme")
  expect listed_jobs() == List.filled_by(9, i => "{i + 2} Job {i + 2}")
  expect publish("acme", "{job} | Next") == 11
  true
}

test "after a clean stop, no damage to a file loses a confirmed change" (at: u16) {
  with_ten_adverts(() => {
    send_sigterm()

    // A start that's refused mustn't make the next one any less careful.
    if each(false, true) {
      expect scenarios.run_command("{only_globex} {saving_options.join(" ")}").exit_code == 2
    }

    names = data_files().keys().sorted()
    damage(names[each(0..3) % names.size], each(Damage.all), at)
    _ = starts_whole_or_is_refused()
  })
}

test "a folder that isn't damaged starts, however the server ended" {
  with_ten_adverts(() => {
    match each(0..3) {
      0 => kill()
      1 => power_loss()
      else => send_sigterm()
    }

    expect starts_whole_or_is_refused()
  })
}

test "a copy that stopped partway through the log, and never got to the tally, is refused" {
  with_ten_adverts(() => {
    send_sigterm()
    scenarios.write_file("board/postings.0", read_data("postings.0")[..500])
    scenarios.remove_file("board/postings.count")
    expect not starts_whole_or_is_refused()

    // The operator may choose to go on with what's left.
    expect expect_refused_start([], 4).contains("echo 0 > postings.count")
    scenarios.write_file("board/postings.count", "0\n")
    start_again()
    expect listed_jobs().first() == "1 Job 1"
  })
}

test "a crash while the server starts or stops needs no repair by hand" {
  with_ten_adverts(() => {
    simulate(() => {
      send_sigterm()
      start(saving_options)
    })

    power_loss()
    expect starts_whole_or_is_refused()
  })
}

// What the version before the tally wrote for `publish {job} skills=sql<200B> open=30d | Clerk`.
fn with_old_folder(scenario: fn()) {
  parts = [
    "0a323138343231333439362031200a0a3230323939313634363920313520c110a1860408060fd85ddab374f632",
    "f888cb05f532df58d6759890c9b9beed2afa19a00f0082cc39efe619c409c00c9a0000614673716ce2808b19a0",
    "0f44796f726b45436c65726b01fb4a1e8673ae68fe66064461636d650a0a313533303333333937203d3131390a",
  ]
  log = codec.from_hex(parts.join("")) else panic("not hex")
  with_server(() => {
    send_sigterm()
    set_clock("2027-01-10T00:00:00Z")
    scenarios.write_file("board/postings.0", log + List.filled(69_632 - log.size, u8(0)))
    scenarios.write_file("board/postings.1", "\n{"-".repeat(62)}\n")
    scenario()
  })
}

const old_list = "open 1 closes=2027-02-08T13:18:44Z {terms}sql\u{200b} | Clerk\nend\n"

test "an older version's folder opens, whatever fails in the first start" {
  with_old_folder(() => {
    simulate(() => start(saving_options))
    power_loss()
    start(saving_options)
    sign_in("acme")
    expect send("acme", "list") == old_list
  })
}

test "an older version's folder is guarded once this version has stopped on it" {
  with_old_folder(() => {
    start(saving_options)
    send_sigterm()
    scenarios.write_file("board/postings.0", read_data("postings.0")[..50])
    expect expect_refused_start([], 4).contains("the log has lost changes")
  })
}

test "a posting that an older version saved with such a character is kept, and can be mended" {
  with_old_folder(() => {
    start(saving_options)
    sign_in("acme")
    expect send("acme", "list") == old_list
    expect send("acme", "revise 1 {job} skills=sql\u{200b} | Clerk")
      == "error skills has the character U+200B\n"
    expect send("acme", "revise 1 {job} skills=sql | Clerk").starts_with("revised 1\n")
    expect subscribe_and_read("ann", "skills=sql") == ["posting 1 from=acme {terms}sql | Clerk"]
  })
}
