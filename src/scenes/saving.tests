// What `--data` keeps across a restart.
import runtime
import sim
import server/scenarios {
  kill, move_clock, power_loss, send_sigterm, set_disk_fault, start, wait, write_bytes,
}
import ./data_helpers { data_files, expect_refused_start, start_again, with_data }
import ./helpers {
  job, listed_jobs, publish, publish_many, receive, send, send_all, sign_in, sign_in_again,
  subscribe, subscribe_and_read, terms, with_server,
}

with scenarios

// ## Restarts

test "what an employer was told stays so after a restart, and time runs on meanwhile" {
  with_data(() => {
    subscribe("ann", "skills=zither")
    sign_in("acme")
    for advert in ["open=30d raise=8 | Clerk", "open=30d | Filled", "open=2s | Brief", "| Temp"] {
      _ = publish("acme", "{job} {advert}")
    }

    _ = send("acme", "revise 1 {job} remote=yes raise=20 | Clerk")
    listed = send("acme", "list").lines()[0]
    expect send("acme", "close 2") == "closed 2\n"
    match each(0..3) {
      0 => kill()
      1 => power_loss()
      else => send_sigterm()
    }

    wait(3s)
    start_again()
    expect subscribe_and_read("new")
      == ["posting 1 from=acme {terms.replace("remote=no", "remote=yes")} | Clerk"]
    expect send("acme", "list") == "{listed}\nend\n"
    expect send("acme", "report 1").contains(" pay=30.00/hour\n")
    expect publish("acme", "{job} | Next") == 5
    expect scenarios.count_files_containing("Clerk") > 0
    expect scenarios.count_writes_containing("zither") == 0
  })
}

test "without --data, nothing is saved" {
  with_server(() => {
    sign_in("acme")
    expect publish("acme", "{job} open=1d | Clerk") == 1
    send_sigterm()
    start(["--listen", "127.0.0.1:8090"])
    expect subscribe_and_read("ann").is_empty() and scenarios.count_writes_containing("Clerk") == 0
  })
}

test "setting the clock back doesn't reopen a posting" {
  with_data(() => {
    sign_in("acme")
    expect publish("acme", "{job} open=3s | Clerk") == 1
    wait(5s)
    kill()
    move_clock(-1h)
    start_again()
    expect send("acme", "list") == "end\n"
  })
}

test "the saved postings and the last number survive when the log is compacted" {
  with_data(settings: ["--daily-postings", "3000"], () => {
    sign_in("acme")
    for description in ["Clerk", "Typist", "Filled"] {
      _ = publish("acme", "{job} open=1d | {description}")
    }

    expect publish("acme", "{job} | Temp") == 4
    expect send("acme", "close 3") == "closed 3\n"

    // These come to over 4 MB, which is when the log is compacted.
    _ = send_all("acme", List.filled_by(2200, i => "revise 2 {job} | {i.zero_pad(2000)}"))
    expect scenarios.count_files_containing("Filled") == 0

    power_loss()
    start_again()
    expect listed_jobs() == ["1 Clerk", "2 {2199.zero_pad(2000)}"]
    expect publish("acme", "{job} | Next") == 5

    // The count of records survives too, so losing just the last one is noticed.
    expect publish("acme", "{job} open=1d | Latest") == 6
    send_sigterm()
    for name, contents in data_files() {
      end = contents.find_bytes("Latest") else continue
      scenarios.write_file("board/{name}", contents[..end])
    }

    expect expect_refused_start([], 4).contains("the log has lost changes")
  })
}

// ## Requests that fail

test "a change that can't be saved is refused, and uses no quota and no number" {
  with_data(settings: ["--daily-postings", "2"], () => {
    sign_in("acme")
    expect publish("acme", "{job} open=1d | Clerk") == 1
    expect subscribe_and_read("ann").size == 1
    listed = send("acme", "list")

    set_disk_fault(each(scenarios.DiskFault.full, scenarios.DiskFault.error))
    for request in [
      "publish {job} open=1d | New",
      "publish {job} | Temp",
      "revise 1 {job} | Typist",
      "close 1",
    ] {
      expect send("acme", request) == "error not saved\n"
    }

    expect receive("ann") == "" and send("acme", "list") == listed
    set_disk_fault(:ok)
    wait(2s)
    if each(false, true) {
      power_loss()
      start_again()
    }

    expect send("acme", "list") == listed
    expect publish("acme", "{job} | Temp") == 2
  })
}

test "a posting closes on time even if the disk is full" {
  with_data(() => {
    sign_in("acme")
    expect publish("acme", "{job} open=3s | Clerk") == 1
    expect subscribe_and_read("ann").size == 1
    set_disk_fault(:full)
    wait(4s)
    expect receive("ann") == "closed 1\n"
  })
}

test "whatever fails, a change that was confirmed stays, and one that was refused never shows" {
  with_data(() => {
    sign_in("acme")
    for description in ["Clerk", "Filled"] { _ = publish("acme", "{job} open=1d | {description}") }
    expect subscribe_and_read("ann").size == 2

    // Each request, the line that a seeker gets for it, and the list once it has been done.
    (request, notice, done) = each(
      ("publish {job} open=1d | New", "posting 3 ", "1 Clerk,2 Filled,3 New"),
      ("publish {job} | Temp", "posting 3 ", "1 Clerk,2 Filled"),
      ("revise 1 {job} | Typist", "revised 1 ", "1 Typist,2 Filled"),
      ("close 2", "closed 2", "1 Clerk"),
    )
    reply = simulate(() => write_bytes("acme", "{request}\n", 1m).bytes().utf8_lossy())
    seen = receive("ann")

    wait(2s)
    power_loss()
    start_again()
    after = listed_jobs().join(",")
    if reply == "error not saved\n" {
      expect seen == "" and after == "1 Clerk,2 Filled"
    } else if reply.ends_with("end\n") or reply == "closed 2\n" or seen.starts_with(notice) {
      expect after == done
      expect publish("acme", "{job} | Next") == if request.starts_with("publish") { 4 } else { 3 }
    } else {
      expect after == done or after == "1 Clerk,2 Filled"
    }
  })
}

test "an advert that fails for lack of memory isn't open after a restart" {
  with_data(() => {
    sim.allow_panics(1)
    sign_in("acme")
    runtime.simulate_memory_shortage(true)
    reply = write_bytes("acme", "publish {job} open=1d | Clerk\n", 1s)
    expect reply.bytes() == "" and reply.is_closed()
    runtime.simulate_memory_shortage(false)

    sign_in_again("acme")
    expect listed_jobs() == []
    start_again()
    expect listed_jobs() == []
  })
}

type Request = publish | publish_one_off | revise | close

type Trouble = nothing | short_memory | full_disk

type Steps = List<(Request, Trouble)> where it.size <= 5

fn Request.line(self, step: Int) -> Text {
  match self {
    :publish => "publish {job} open=1d | New-{step}"
    :publish_one_off => "publish {job} | Temp-{step}"
    :revise => "revise {step + 1} pay=30/hour hours=40 place=york open=2d | Revised"
    :close => "close {step + 1}"
  }
}

fn during(trouble: Trouble, scenario: fn()) {
  runtime.simulate_memory_shortage(trouble is :short_memory)
  if trouble is :full_disk { set_disk_fault(:full) }
  scenario()
  runtime.simulate_memory_shortage(false)
  set_disk_fault(:ok)
  wait(2s)
}

test "whichever requests fail, and why, a restart doesn't change the list" (steps: Steps) {
  with_data(() => {
    sim.allow_panics(steps.size)
    sign_in("acme")
    publish_many("acme", steps.size, "{job} open=1d | Clerk")
    for at, (request, trouble) in steps {
      during(trouble, () => { _ = send("acme", request.line(at)) })
      sign_in_again("acme")
    }

    listed = send("acme", "list")
    if each(false, true) { power_loss() }
    start_again()
    expect send("acme", "list") == listed
  })
}
