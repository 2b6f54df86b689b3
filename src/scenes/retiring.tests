// What a start does with saved postings whose employer has no token, or is named in `--retire`.
import server/scenarios {
  checkpoint, kill, move_clock, power_loss, send_sigterm, set_disk_fault, start,
}
import ./data_helpers { expect_refused_start, saving_options, with_data }
import ./helpers {
  acme_token, both_tokens, job, listed_postings, only_globex, publish, secret, sign_in,
  sign_in_again, subscribe_and_read, terms,
}

with scenarios

const retiring_acme: List<Text> = [only_globex, "--retire", "acme"]

// Acme has postings 1 and 2, and globex has 3.
fn with_stopped_board(scenario: fn()) {
  with_data(() => {
    for employer in ["acme", "globex"] { sign_in(employer) }
    for employer in ["acme", "acme", "globex"] { _ = publish(employer, "{job} open=30d | Clerk") }
    send_sigterm()
    scenario()
  })
}

// Starts the server with both tokens, and returns the numbers that acme's and globex's lists show.
fn listed_after_start() -> List<List<Int>> {
  start(saving_options + [both_tokens])
  ["acme", "globex"].map(employer => {
    sign_in_again(employer)
    listed_postings(employer).map(((id, _)) => id)
  })
}

fn no_token_for(name: Str, count: Int) -> Text {
  "the employer {name} has no token in EMPLOYER_TOKENS, but has open postings: {count}. Give it a token, or close them for good with --retire {name}"
}

test "a slip in EMPLOYER_TOKENS stops the server from starting, and closes nothing" {
  with_stopped_board(() => {
    capital = expect_refused_start([both_tokens.replace("acme:", "Acme:")], 2)
    expect capital.contains(no_token_for("acme", 2))
    space = expect_refused_start([both_tokens.replace(",", " ")], 2)
    expect space.contains(no_token_for("globex", 1))
    both = expect_refused_start(["EMPLOYER_TOKENS=initech:{acme_token}"], 2)
    expect both.contains(no_token_for("acme", 2)) and both.contains(no_token_for("globex", 1))
    expect not (capital + space + both).contains(secret)
    expect listed_after_start() == [[1, 2], [3]]
  })
}

test "a name whose postings have all expired needs no token" {
  with_data(() => {
    sign_in("acme")
    for time in ["1h", "2h"] { _ = publish("acme", "{job} open={time} | Clerk") }
    send_sigterm()
    move_clock(1h)
    expect expect_refused_start([only_globex], 2).contains(no_token_for("acme", 1))
    move_clock(1h)
    start(saving_options)
    expect subscribe_and_read("ann").is_empty()
  })
}

test "at the start, the postings of an employer who is retired are closed for good" {
  with_data(() => {
    for employer in ["acme", "globex"] {
      sign_in(employer)
      _ = publish(employer, "{job} open=30d | Clerk")
    }

    kill()
    start(saving_options + retiring_acme)
    expect subscribe_and_read("ann") == ["posting 2 from=globex {terms} | Clerk"]

    power_loss()
    start(saving_options + ["EMPLOYER_TOKENS=acme:{acme_token},globex:a-new-{secret}"])
    expect subscribe_and_read("bo") == ["posting 2 from=globex {terms} | Clerk"]
  })
}

test "retiring a name closes its postings and logs how many, unless it has a token" {
  with_stopped_board(() => {
    expect expect_refused_start([both_tokens, "--retire", "acme"], 2).contains("can't retire acme")

    since = checkpoint()
    start(saving_options + [only_globex, "--retire", "acme,initech"])
    expect since.was_logged("retired acme. Postings closed: 2")
    expect since.was_logged("retired initech. Postings closed: 0")
    expect listed_after_start() == [[], [3]]
    expect publish("acme", "{job} | Next") == 4
  })
}

test "--retire may be given more than once" {
  with_stopped_board(() => {
    since = checkpoint()
    only_initech: Text = "EMPLOYER_TOKENS=initech:{acme_token}"
    start(saving_options + [only_initech, "--retire", "acme", "--retire", "globex"])
    expect since.was_logged("retired acme. Postings closed: 2")
    expect since.was_logged("retired globex. Postings closed: 1")
    expect subscribe_and_read("ann").is_empty()
  })
}

test "the server won't start if it can't save those closings, or if its folder is in use" {
  with_data(() => {
    sign_in("acme")
    expect publish("acme", "{job} open=30d | Clerk") == 1
    expect scenarios.run_command("--listen 127.0.0.1:8091 --data board").exit_code == 3

    kill()
    set_disk_fault(:full)
    since = checkpoint()
    start(saving_options + retiring_acme)
    expect since.exit_codes() == [1] and since.was_logged("couldn't close the postings")
  })
}

test "whatever the settings, a start only closes the postings of those whom it was told to retire" {
  with_stopped_board(() => {
    names = ["initech", each("acme", "Acme", "zeta"), each("globex", "globex.")]
    retired = each<List<Text>>([], ["acme"], ["ACME"], ["globex"], ["globex", "hooli", "acme"])
    tokens = names.map(name => "{name}:{secret}-{name}").join(",")
    option: List<Text> = if retired.is_empty() { [] } else { ["--retire", retired.join(",")] }

    since = checkpoint()
    start(saving_options + ["EMPLOYER_TOKENS={tokens}"] + option)
    may_start = ["acme", "globex"].all(name => names.has(name) != retired.has(name))
    expect since.exit_codes() == if may_start { [] } else { [2] }
    expect not since.was_logged(secret)

    expect listed_after_start() == [
      if may_start and retired.has("acme") { [] } else { [1, 2] },
      if may_start and retired.has("globex") { [] } else { [3] },
    ]
  })
}
