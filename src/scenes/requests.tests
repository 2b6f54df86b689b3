// Who may send a request, and what happens to a line that is refused.
import server/scenarios { write_bytes }
import ./helpers {
  acme_greeting, job, no_such_posting, publish, receive, received_ids, send, sign_in, sign_in_again,
  subscribe, terms, with_server,
}

with scenarios

// ## Commands and fields

test "a seeker can correct a refused subscription, and subscribes once" {
  with_server(() => {
    expect send("ann", "subscribe skils=sql") == "error unknown field skils\n"
    expect send("ann", "subscribe skills=sql") == "subscribed\n"
    expect send("ann", "subscribe skills=rust") == "error already subscribed\n"
  })
}

test "pay of 52.000 a year is refused from either side, and isn't taken as 52" {
  with_server(() => {
    refusal = "error pay must be like 25.50/hour or 52000/year, up to 1000000000\n"
    expect send("ann", "subscribe pay=52.000/year") == refusal
    expect send("ann", "subscribe pay=52.500/year") == refusal
    sign_in("acme")
    expect send("acme", "publish pay=52.000/year hours=40 place=york | Clerk") == refusal
    subscribe("ann", "pay=52000.00/year")
    subscribe("bo", "pay=25.5/hour")
  })
}

test "a line that isn't a command closes the connection, and the lines after it aren't run" {
  with_server(() => {
    reply = write_bytes("stranger", "hello\nsubscribe\n", 1s)
    expect reply.bytes() == "bye unknown command\n"
    expect reply.is_closed()
    expect send("typist", "subscribe\tskills=sql") == "bye not printable text\n"
    expect send("rambler", "x".repeat(20_000)) == "bye line too long\n"
  })
}

test "only an employer with a token can publish" {
  with_server(() => {
    subscribe("ann", "")
    expect send("stranger", "publish {job} | Spam") == "bye unknown command\n"
    expect send("guesser", "employer acme\npublish {job} | Spam") == "bye wrong token\n"
    expect send("blank", "employer\npublish {job} | Spam") == "bye wrong token\n"
    expect send("ann", "publish {job} | Spam") == "error already subscribed\n"
    expect receive("ann") == ""
  })
}

test "a refused advert goes to nobody, and the employer can try again" {
  with_server(() => {
    subscribe("ann", "")
    sign_in("acme")
    expect send("acme", "publish {job} skils=sql | Clerk") == "error unknown field skils\n"
    expect publish("acme", "{job} | Clerk") == 1
    expect send("acme", "publish {job} | Clerk\rposting 9 from=globex")
      == "error not printable text\n"
    expect received_ids("ann") == [1]
  })
}

test "an employer's blank line or unknown command ends the connection, after what came before it" {
  with_server(() => {
    subscribe("ann", "")
    sign_in("acme")
    lines = "publish {job} open=1d | Clerk\n{each("", "Apply by email")}\npublish {job} | Typist\n"
    reply = write_bytes("acme", lines, 1s)
    expect reply.bytes().utf8_lossy().lines().filter(line => not line.contains("withheld"))
      == ["published 1", "end", "bye unknown command"]
    expect reply.is_closed()
    expect receive("ann") == "posting 1 from=acme {terms} | Clerk\n"

    sign_in_again("acme")
    expect publish("acme", "{job} | Typist") == 2
  })
}

test "a line may end with a carriage return, which isn't sent on" {
  with_server(() => {
    expect send("acme", "{acme_greeting}\r") == "welcome acme\n"
    subscribe("ann", "places=york\r")
    expect publish("acme", "{job} | Clerk\r") == 1
    expect receive("ann") == "posting 1 from=acme {terms} | Clerk\n"
  })
}

test "a posting's number may begin with zeros, but has no sign or point" {
  with_server(() => {
    sign_in("acme")
    expect publish("acme", "{job} open=1d | Clerk") == 1
    for request in ["report +1", "close 1.0"] { expect send("acme", request) == no_such_posting }
    expect send("acme", "report 01").starts_with("report 1\n")
    expect send("acme", "close 001") == "closed 1\n"
  })
}

// ## Characters that aren't allowed

test "an advert with a tab in its description is refused, and the next one is published" {
  with_server(settings: ["--daily-postings", "1"], () => {
    subscribe("ann", "")
    sign_in("acme")
    expect send("acme", "publish {job} | Duties:\tfiling\npublish {job} | Clerk")
      .starts_with("error not printable text\npublished 1\n")
    expect receive("ann")
      == "posting 1 from=acme pay=25.00/hour hours=40 part-time=no place=york remote=no travel=0 skills= | Clerk\n"
  })
}

// Control characters, a line separator, a change of direction, and bytes that aren't UTF-8.
fn unprintables() -> List<List<u8>> {
  characters = ["\t", "\r", "\u{0}", "\u{1b}", "\u{7f}", "\u{85}", "\u{2028}", "\u{202e}"]
  characters.map(text => copy text.bytes) + [[0xff], [0xc3], [0xed, 0xa0, 0x80]]
}

test "whatever spoils an employer's line, and wherever, it costs them just that line" (at: u8) {
  with_server(settings: ["--daily-postings", "2"], () => {
    subscribe("ann", "")
    sign_in("acme")
    line = "publish {job} | Spoiled"
    split = Int(at) % line.size
    spoiled = concat([line[..split], each(unprintables()), line[split..], "\n"])
    batch = concat([spoiled, "publish {job} | One\n", spoiled, "publish {job} | Two\n", spoiled])

    reply = write_bytes("acme", batch, 1s)
    refusal = "error not printable text"
    expect reply.bytes().utf8_lossy().lines().filter(sent => not sent.contains("withheld"))
      == [refusal, "published 1", "end", refusal, "published 2", "end", refusal]
    expect not reply.is_closed()
    expect received_ids("ann") == [1, 2]
  })
}

test "before sign-in, a line that isn't printable ends the connection" {
  with_server(() => {
    lines = concat(["employer ", each(unprintables()), "x\n{acme_greeting}\n"])
    reply = write_bytes("typist", lines, 1s)
    expect reply.bytes() == "bye not printable text\n" and reply.is_closed()
  })
}

test "a skill or place with an invisible character or a wide comma is refused, and says which" {
  with_server(() => {
    sign_in("acme")
    for (advert, refusal) in [
      ("{job} skills=sql\u{200b}", "skills has the character U+200B"),
      ("{job} skills=s\u{ad}ql", "skills has the character U+00AD"),
      ("{job} skills=rust\u{ff0c}sql", "skills has the character U+FF0C"),
      ("pay=25/hour hours=40 place=\u{feff}york", "place has the character U+FEFF"),
    ] {
      expect send("acme", "publish {advert} | Clerk") == "error {refusal}\n"
    }

    expect send("ann", "subscribe places=york\u{2060}") == "error places has the character U+2060\n"
    subscribe("ann", "skills=a\u{200c}b")
    expect publish("acme", "{job} skills=a\u{200c}b | Soft\u{ad}ware") == 1
    expect receive("ann") == "posting 1 from=acme {terms}a\u{200c}b | Soft\u{ad}ware\n"
  })
}
