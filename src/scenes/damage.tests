// A start on a data folder that has been damaged, or that a crash left.
import server/scenarios { checkpoint, kill, power_loss, send_sigterm, start }
import ./data_helpers {
  data_files, expect_refused_start, read_data, saving_options, start_again, with_data,
}
import ./helpers { job, listed_jobs, only_globex, publish, send, sign_in, sign_in_again }

with scenarios

// Postings 2 to 10 are open, and the server is still running.
fn with_ten_adverts(scenario: fn()) {
  with_data(() => {
    sign_in("acme")
    for number in 1..=10 { _ = publish("acme", "{job} open=30d | Job {number}") }
    expect send("acme", "close 1") == "closed 1\n"
    scenario()
  })
}

// Starts the server, and expects postings 2 to 10 with 11 to come, or else a refusal that's
// repeated and changes no file. Returns whether it started.
fn starts_whole_or_is_refused() -> Bool {
  files = data_files()
  since = checkpoint()
  start(saving_options)
  if not since.exit_codes().is_empty() {
    _ = expect_refused_start([], 4)
    expect since.exit_codes() == [4, 4] and data_files() == files
    return false
  }

  sign_in_again("acme")
  expect listed_jobs() == List.filled_by(9, i => "{i + 2} Job {i + 2}")
  expect publish("acme", "{job} | Next") == 11
  true
}

test "a folder that isn't damaged starts, however the server ended" {
  with_ten_adverts(() => {
    match each(0..3) {
      0 => kill()
      1 => power_loss()
      else => send_sigterm()
    }

    expect starts_whole_or_is_refused()
  })
}

test "a crash while the server starts or stops needs no repair by hand" {
  with_ten_adverts(() => {
    simulate(() => {
      send_sigterm()
      start(saving_options)
    })

    power_loss()
    expect starts_whole_or_is_refused()
  })
}

test "after a clean stop, a data file that's cut short is refused" {
  with_ten_adverts(() => {
    send_sigterm()
    scenarios.write_file("board/postings.0", read_data("postings.0")[..500])
    _ = expect_refused_start([], 4)
  })
}

test "a copy that stopped partway through the log, and never got to the tally, is refused" {
  with_ten_adverts(() => {
    send_sigterm()
    scenarios.write_file("board/postings.0", read_data("postings.0")[..500])
    scenarios.remove_file("board/postings.count")
    expect not starts_whole_or_is_refused()

    // The operator may choose to go on with what's left.
    expect expect_refused_start([], 4).contains("echo 0 > postings.count")
    scenarios.write_file("board/postings.count", "0\n")
    start_again()
    expect listed_jobs().first() == "1 Job 1"
  })
}

type Damage = cut | flip | remove

// The log ends in zeros, as room to grow, so `at` picks from what comes before them.
fn damage(name: Str, kind: Damage, at: u16) {
  var contents = read_data(name)
  position = Int(at) / 8 % ((contents.find_last_where(byte => byte != 0) else 0) + 1)
  match kind {
    :cut => contents.truncate(position)
    :flip => contents[position] ^= 1 << (at % 8)
    :remove => return scenarios.remove_file("board/{name}")
  }

  scenarios.write_file("board/{name}", contents)
}

test "after a clean stop, no damage to a file loses a confirmed change" (at: u16) {
  with_ten_adverts(() => {
    send_sigterm()

    // A start that's refused mustn't make the next one any less careful.
    if each(false, true) {
      expect scenarios.run_command("{only_globex} {saving_options.join(" ")}").exit_code == 2
    }

    names = data_files().keys().sorted()
    damage(names[each(0..3) % names.size], each(Damage.all), at)
    _ = starts_whole_or_is_refused()
  })
}
