// A seeker reads 1,000 open postings at a line a second, on real sockets. This takes three minutes,
// so run it by hand, after `stet build`:
//
//     PROGRAM=tmp/main PORT=7000 stet run slow/reader.stet
import tasks
import /test/harness { clerk, expect_line, expect_report, sign_in, subscribe, with_server }

fn main() {
  with_server("1G", port => {
    var employer = sign_in(port, "acme")
    for _ in 0..1000 {
      expect_report(edit employer, "publish {clerk} open=30d | {"x".repeat(500)}", "published ")
    }

    var seeker = subscribe(port)
    for id in 1..=1000 {
      expect_line(edit seeker, "posting {id} ")
      if id <= 180 { _ = tasks.sleep(1s) }
    }

    seeker.send("subscribe\n")
    expect_line(edit seeker, "error already subscribed")
  })
}
