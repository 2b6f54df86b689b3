// A start on a data folder that an older version wrote.
import codec
import server/scenarios { power_loss, send_sigterm, start }
import ./data_helpers { expect_refused_start, read_data, saving_options }
import ./helpers { job, send, set_clock, sign_in, subscribe_and_read, terms, with_server }

with scenarios

// `parts` are the log in hex, without the zeros at its end. The server is stopped.
fn with_log(parts: [Str], scenario: fn()) {
  log = codec.from_hex(parts.join("")) else panic("not hex")
  with_server(() => {
    send_sigterm()
    set_clock("2027-01-10T00:00:00Z")
    scenarios.write_file("board/postings.0", log + List.filled(69_632 - log.size, u8(0)))
    scenarios.write_file("board/postings.1", "\n{"-".repeat(62)}\n")
    scenario()
  })
}

// ## Before the tally

// What the version before the tally wrote for `publish {job} skills=sql<200B> open=30d | Clerk`.
fn with_old_folder(scenario: fn()) {
  parts = [
    "0a323138343231333439362031200a0a3230323939313634363920313520c110a1860408060fd85ddab374f632",
    "f888cb05f532df58d6759890c9b9beed2afa19a00f0082cc39efe619c409c00c9a0000614673716ce2808b19a0",
    "0f44796f726b45436c65726b01fb4a1e8673ae68fe66064461636d650a0a313533303333333937203d3131390a",
  ]
  with_log(parts, scenario)
}

const old_list = "open 1 closes=2027-02-08T13:18:44Z {terms}sql\u{200b} | Clerk\nend\n"

test "an older version's folder opens, whatever fails in the first start" {
  with_old_folder(() => {
    simulate(() => start(saving_options))
    power_loss()
    start(saving_options)
    sign_in("acme")
    expect send("acme", "list") == old_list
  })
}

test "an older version's folder is guarded once this version has stopped on it" {
  with_old_folder(() => {
    start(saving_options)
    send_sigterm()
    scenarios.write_file("board/postings.0", read_data("postings.0")[..50])
    expect expect_refused_start([], 4).contains("the log has lost changes")
  })
}

test "a posting that an older version saved with an invisible character is kept, and can be mended" {
  with_old_folder(() => {
    start(saving_options)
    sign_in("acme")
    expect send("acme", "list") == old_list
    expect send("acme", "revise 1 {job} skills=sql\u{200b} | Clerk")
      == "error skills has the character U+200B\n"
    expect send("acme", "revise 1 {job} skills=sql | Clerk").starts_with("revised 1\n")
    expect subscribe_and_read("ann", "skills=sql") == ["posting 1 from=acme {terms}sql | Clerk"]
  })
}

// ## With the tally

// What the first version with a tally wrote for `publish {job} open=30d | Clerk`.
fn with_tallied_log(scenario: fn()) {
  parts = [
    "0a323138343231333439362031200a0a3137303438383636373920313520c1c95c010a0a333432323734363132",
    "3520333520c110a1860408060fd85ddab374f632f888cb05f532df58d6759890c9b9beed2afa19a00f0082cc39",
    "efe619c409c00c9a00006019a00f44796f726b45436c65726b01fb4a1ebb744104ff66064461636d650a0a3330",
    "3834303931373434203d3133320a",
  ]
  with_log(parts, scenario)
}

test "a folder of the first version with a tally opens, and is refused if its tally is missing" {
  with_tallied_log(() => {
    expect expect_refused_start([], 4).contains("postings.count is missing")
    scenarios.write_file("board/postings.count", "2\n")
    start(saving_options)
    sign_in("acme")
    expect send("acme", "list") == "open 1 closes=2027-02-08T14:02:14Z {terms} | Clerk\nend\n"
  })
}
