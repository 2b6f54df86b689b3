# Jobs That Match Both Ways

This is a job broker, which a job board runs as a TCP server. It answers an employer's question of
why a posting reached so few people.

Job seekers subscribe with their skills and their conditions on pay, hours and travel, and employers
publish offers with requirements of their own. A posting is delivered only where both sides are
satisfied. The employer is then told how many more people each single concession, such as allowing
remote work, would have reached. A job can be kept open, so that it's found later, revised and
closed. A report shows nobody's profile, but a determined employer can work one out from many
reports, as [Limits](#limits) explains.

## Try it

Run these commands in bash, from the top of the project. They build the server, and start it with
one employer, called acme.

    stet build
    TOKEN=$(od -An -N16 -tx1 /dev/urandom | tr -d ' ')
    EMPLOYER_TOKENS=acme:$TOKEN tmp/main --listen 127.0.0.1:7000 --min-group 2 &
    sleep 1

In the same session, subscribe two seekers who live near the job and two who don't. Then sign in as
acme, publish the job, and stop the server.

    exec 3<>/dev/tcp/127.0.0.1/7000 4<>/dev/tcp/127.0.0.1/7000
    exec 5<>/dev/tcp/127.0.0.1/7000 6<>/dev/tcp/127.0.0.1/7000
    for fd in 3 4; do echo 'subscribe skills=sql places=york pay=50000/year' >&$fd; head -1 <&$fd; done
    for fd in 5 6; do echo 'subscribe skills=sql places=leeds' >&$fd; head -1 <&$fd; done

    exec 7<>/dev/tcp/127.0.0.1/7000
    echo "employer $TOKEN" >&7
    echo 'publish pay=25/hour hours=40 place=york skills=sql | Analyst, jobs@acme.example' >&7
    sed '/^end$/q' <&7
    head -1 <&3
    kill $!

After four lines of `subscribed`, this prints the employer's report, and what the first seeker gets:

    welcome acme
    published 1
    reach 2
    gain 2 remote=yes
    gain withheld pay=27.50/hour
    gain withheld part-time=yes
    gain withheld drop-skill=sql
    end
    posting 1 from=acme pay=25.00/hour hours=40 part-time=no place=york remote=no travel=0 skills=sql | Analyst, jobs@acme.example

The job reached the two seekers in York, and allowing remote work would reach two more. The other
gains are withheld, since each is smaller than the minimum group of two.

## The protocol

A request is a line of printable UTF-8, of up to 16 KB, which ends with a line feed or with a
carriage return and a line feed. The reply `error REASON` refuses it and changes nothing. After
`bye REASON`, the server closes the connection. A line that isn't printable, such as one with a tab
in it, gets `error not printable text` once an employer has signed in, and ends the connection
before that.

### Seekers

A seeker sends `subscribe FIELDS`, gets `subscribed`, and then gets a `posting` line for each
match until they close the connection. The open postings that suit them come first, lowest number
first. If one of those that they hold changes, they get its new line with `revised` as the first word,
and if it closes or no longer suits them, `closed N`. To change a profile, connect again. Every field
is optional, and leaving out a condition means that anything will do.

| Field | Meaning |
|-|-|
| `skills=rust,sql` | What they can do (up to 100) |
| `pay=25/hour` or `pay=52000/year` | The least that they'll accept |
| `hours=20-37.5` | The shortest and the longest week that they'll work |
| `places=york,leeds` | Where they'll commute to (up to 100). `places=` means remote jobs only |
| `travel=10` | The largest share of their time, in percent, that they'll spend on trips |

### Employers

An employer sends `employer TOKEN`, and gets `welcome NAME`. A wrong token gets `bye wrong token`.
After 30 wrong tokens, a public address may only try once every two seconds, and otherwise gets
`bye try later`. That limit doesn't apply to a token of 16 bytes or more, or to a local or private
address, such as a proxy's.

The employer then sends one line for each job: `publish FIELDS | DESCRIPTION`. The description has up
to 2,000 bytes, and should say how to apply. A blank line or an unknown command gets
`bye unknown command`, and nothing after it is carried out. So **a line break that's pasted into a
description publishes only the part before it,** and the rest ends the connection.

| Field | Meaning | Its concession in a report |
|-|-|-|
| `pay=25/hour` or `pay=52000/year` | Required | `pay=27.50/hour` |
| `raise=10` | The size of that concession, in percent (10 by default). Seekers don't see it | |
| `hours=30` | Required: the hours in a week | |
| `max-hours=35` | The seeker may choose any week from `hours` up to this, for pay pro rata (`hours` by default, and never less) | `max-hours=40`, if it's under 40 |
| `part-time=yes` | The seeker may work fewer hours, for pay pro rata (`no` by default) | `part-time=yes` |
| `place=york` | Required | |
| `remote=yes` | The job can be done from anywhere (`no` by default) | `remote=yes` |
| `travel=20` | The share of time on trips, in percent (0 by default) | `travel=0` |
| `skills=rust,sql` | The seeker needs all of these (up to 20) | `drop-skill=rust`, for each |
| `open=30d` | How long it stays open, in whole `s`, `m`, `h` or `d`, from `1s` to `90d`. Without it, a posting is one-off, and only goes to those subscribed now | |

A yearly salary is the pay for `hours`, and pay is converted by those hours and a year of 52 weeks. A
posting shows `max-hours` straight after `hours`, and only when it's more. Skills and places are
names of up to 64 bytes with no spaces, such as `new-york`, and case doesn't matter. One that holds
an invisible character (any of Unicode's default-ignorable ones) or the comma U+FF0C or U+3001 is
refused, as in `error skills has the character U+200B`. U+200C and U+200D are allowed, since some
languages spell with them, so a name with one doesn't match the same name without it.

### Reports

The reply to `publish` is a report. Its reach is how many seekers the job suits, and each gain is how
many more it would suit with just that concession.

A report lists the largest gain first. Any figure under the minimum group size is `withheld`,
including the reach, and the order of those says nothing. Someone with a yearly minimum may be won by
either the raise or the longer week, and counts in both, so **those two gains can't be added up.** No
other two count the same person. A report doesn't count people who'd need over 40 hours, a larger
raise or two changes at once, so the costliest requirement may not show in it. NOTES.md has the finer
rules.

### Open postings

An employer may have 1,000 postings open, and has four more commands. If N isn't one of their own
open postings, the reply is `error no such open posting`.

| Command | Reply |
|-|-|
| `report N` | A report that begins `report N`, on the people subscribed now. Seekers are sent nothing |
| `revise N FIELDS \| DESCRIPTION` | A report that begins `revised N`, whose reach is everyone the job now suits, and which has a `new` line. It's written as `publish` is, and replaces the whole advert. `open=` sets a new closing time from now, and without it the time stays |
| `close N` | `closed N`. It can't be reopened |
| `list` | A line like `open 1 closes=2027-02-08T10:00:00Z pay=…` for each of their open postings, and then `end` |

Straight after its reach, the reply to `revise` says how many people were just sent the job as a new
posting, including any who lost it in an earlier revision. Say that six seekers will work in York,
eight in Leeds and seven in either. Moving a job from York to Leeds gets:

    revised 1
    reach 15
    new 8
    gain 6 remote=yes
    gain withheld pay=27.50/hour
    gain withheld part-time=yes
    end

It's `new withheld` if that count is under the minimum group, or if the rest of the reach is, since
subtracting would give away how many kept the posting. Both include 0. So **`new withheld` can mean
that the job was new to hardly anyone, or to nearly everyone that it reaches.**

`close` and `list` use no quota. When a posting's time is up, those who hold it get `closed N` within
two seconds.

### Seekers who read slowly

**The slowest safe rate of reading is 700 bytes a second.** A seeker is dropped as stalled after ten
minutes in which none of their waiting lines could be sent, which is logged at most once a
minute. The network only shows progress in steps, of up to about 360 KB with the default buffers, so
a slower reader can look like a stopped one. In a trial 300 bytes a second was enough, and 150
wasn't. A proxy or a larger receive buffer may make the steps larger. A seeker is also cut off, with
`bye too far behind`, once 1,000 new postings or revisions are waiting.

## Running a server

| Setting | Meaning |
|-|-|
| `EMPLOYER_TOKENS` | Who may publish, as `name:token` pairs with commas between them |
| `--listen HOST:PORT` | Where clients connect. There's no TLS, so put a TLS proxy before a public port, and have it limit each address's connections |
| `--min-group N` | The fewest people that an employer is given a figure for: 5 by default, and at least 2 |
| `--daily-postings N` | The most `publish`, `revise` and `report` requests that one employer may make in 24 hours: 200 by default |
| `--data DIR` | Where to save the open postings and the last posting number. Without it, nothing is saved |
| `--retire NAMES` | Employers, with commas between them, whose saved postings are to be closed for good. It logs how many for each. None of them may have a token |

An employer's name is a single word of up to 64 bytes, with no space, comma, `=` or `|` in it. Seekers
see it in each posting. Make each token from 16 random bytes, as the example above does.

To stop the server cleanly, send it SIGTERM. Its exit code says how it ended:

| Code | Meaning |
|-|-|
| 0 | It stopped cleanly. |
| 1 | It failed for a reason that isn't listed below. For example, it couldn't listen on its address, or couldn't save the closings for `--retire`. |
| 2 | A setting is wrong, such as an employer's name, or some saved postings belong to a name that has no token. |
| 3 | Another server is using the data folder. |
| 4 | The data folder is damaged, or has lost changes. |

### What's saved

With `--data`, each change that an employer asks for is on disk before anyone hears of it, or else
gets `error not saved`. If a request gets no reply, `list` shows whether it took effect, and says the
same after a restart. Time runs on while the server is down. Profiles, subscriptions and quotas are
never saved.

### When an employer leaves

If the folder has unexpired postings of a name that isn't in `EMPLOYER_TOKENS`, the server logs each
such name and its number of postings, closes nothing and exits with code 2. Mend the name, or if
that employer has left, start once with `--retire NAME`. Retiring a name that has a token also gets
exit code 2, and retiring one with no postings is harmless.

### Backups and recovery

The data folder holds a log, in `postings.0` and `postings.1`, and a tally, in `postings.count`. The
tally says how long the log was when the server last started or stopped cleanly. Back up all three
files while the server is stopped.

A start that finds a shorter log, or finds the tally damaged or missing, exits with code 4 and leaves
the files as they are. You should then restore a backup. If only the latest changes or the tally are
lost, you can instead run `echo 0 > postings.count` in the folder, to go on with what's left. A crash
needs no repair.

A folder from the version before the tally opens as it is, but that version can't open it again
afterward.

## Limits

**The promise of privacy is about one report. Comparing many can reveal one person's profile.** Gains
are exact, so the figures for two nearly equal offers can be subtracted. Seekers don't sign in, so
four made-up ones lift a real person over a minimum of five. In a trial, an employer who knew two
rare skills of one person found their least pay to the cent, their hours and their limit on travel
with 57 adverts, none of which that person was sent. An operator can limit this, though not rule it
out, by admitting only known seekers at the proxy and by lowering `--daily-postings`.

- **Two reports can give away a small group that a revision won, kept or lost.** For example, the
  earlier reach plus `new`, less the later reach, is how many lost the posting, if nobody came or went.
- **Reply times can give away a withheld reach.** A reply comes some 10 µs later for each seeker who
  was reached. On the same machine, 60 adverts of each kind told a withheld 4 from a withheld 0.
- **`bye server full` can give away the number of subscribers,** to whoever fills the server.
- **Stopping strangers from filling the server is the proxy's job.** A stranger can take every
  seeker's place, and with connections that never subscribe, the employers' places too. Behind a
  proxy the server can't tell clients apart, so have the proxy limit each address's connections.
- **With `--data`, every client waits while a change is synced,** so a stalled disk stalls the server.
  If the disk won't even let a failed change be removed, and the server stops before it recovers, a
  change that got `error not saved` may be there after the restart.
- **After a crash, damage to the end of the log can't be told from an unfinished write.** If it's then
  cut short, or its last record is damaged, changes made since the last start can be lost with no
  refusal. The same goes for a stop at which the disk wouldn't take the tally, which is logged, and for
  an older version's folder until its first start. A folder that has lost both the tally and the log's
  record of it passes for an older or a new one.
- **Seekers who are catching up leave room for fewer others.** Each needs about 40 bytes for each
  posting that they have yet to read. With `STET_MEMORY=256M` and 5,000 open postings, some 570 who
  don't read fit, and the next gets `bye server full`. Of those who have caught up, 1,279 fit.
- **Open postings are held in memory,** at up to about 4 KB each, and if they fill it, adverts get a
  reset and change nothing. No room is kept for the closings of postings that a seeker has already
  read. So requests can also fail if a full server's seekers each read over 5,000 and stop, and those
  all close, until the seekers read on or are dropped.
- **Other clients wait while a report is worked out.** With 10,000 seekers, a posting that reached
  them all took about 0.15 s. With the largest profiles and offer, a report took about 0.5 s.
- **Closing many postings at once holds up every client,** and the closings can be late. 2,000 small
  postings held by 9,000 seekers took under a second. But 1,000 postings held everyone up for 5 s on a
  server with 14,000 seekers, and for 3.5 s with 10,000 of the largest profiles, even though nobody
  held those postings.
- **A clock that's briefly set ahead closes postings for good.** Postings close by the machine's clock.
  If it's 31 days ahead for even a few seconds, a posting with `open=30d` closes, and it stays closed
  once the clock is put right.

## What's proved

**Matching**
- A job matches a seeker exactly when they have all of its skills, can get to it and accept its trips,
  and it offers some week whose hours and pay suit them. That may be a longer or shorter week than
  `hours`, if the job allows one.
- Pay is compared without rounding, so that week never pays less than they asked. A job matches the
  same people whether it gives an hourly rate or the salary that it comes to.

**Delivery.** Each seeker has a queue of lines, which their connection takes in batches to send.
- A new posting is queued once for every seeker that it matches, and for nobody else. A newcomer's
  queue starts with just the open postings that suit them, lowest number first.
- A revision or a closing queues just what each seeker needs to stay up to date. That's never a
  posting that they already hold, news of one that they don't, or a revision with the same offer and
  description.
- Nothing more is queued for a seeker who has been cut off. That happens exactly when 1,000 postings
  or revisions have been queued since their last batch. Closings, and the postings that they found on
  subscribing, don't count.
- A batch is the first 1,000 lines of the queue, or all of it, in order. The rest stays queued, and is
  handed to the connection if the subscription ends.
- Subscribing, leaving and taking a batch change no other seeker's queue. If there's memory for it, a
  subscription is turned away exactly when the server has as many seekers as it allows.

**Reports.** They count the seekers who are subscribed and haven't been cut off.
- The reach is how many the job suits. For a new posting, that's how many it was queued for.
- Each gain is how many more the job would suit with just that change. Making that change as a
  revision is a new posting to exactly that many of the same seekers, and closes it for none of them.
- A gain or the reach is withheld exactly when it's under the minimum group.
- Only a revision has `new`, which is how many it was queued for as a new posting. It's withheld
  exactly when it, or the rest of the reach, is under the minimum group.
- A concession changes just the term that it names, and loses no reader. A raise is the given
  percentage, rounded up to a cent, and is left out only if it's no raise at all or goes over the
  limit on pay.
- Each concession is listed once, with the largest gain first and the withheld ones last. The order
  of ties depends only on the offer.
- If all that keeps someone from a job is its place, its trips or one of its skills, a listed
  concession wins them. The same goes for its hours, if there's a week of up to 40 that they'd work at
  its rate of pay.

**Privacy.** This is about one report. It doesn't cover comparing reports, how long a reply takes or
`bye server full` (see [Limits](#limits)).
- A report says nothing about the seekers beyond the figures that it shows: any two sets of seekers
  with the same figures get the employer the same text. No other reply to an employer is worked out
  from the seekers.
- Nobody counts in two gains, except that the raise and the longer week may both win someone with a
  yearly minimum. Each of those two can also win someone whom the other doesn't, so subtracting them
  doesn't give the size of a group.

**Employers**
- Nothing is published, revised or reported on until the employer's token has been accepted and their
  quota found to have some left. They're only given the report once the quota has been charged.
- An employer can only revise, close or get a report on a posting that was found to be open and
  theirs. Expiry only closes postings whose time is up, and the check of names at the start only
  closes those of employers who are being retired.
- A revision keeps the posting's number and employer, replaces its advert, and keeps its closing time
  unless it gives a new one.
- An advert with `open=` is refused as one too many exactly when its employer already has 1,000 open.
- A request to publish, revise, report or close only goes ahead if a check finds that no shutdown has
  begun.
- A request to publish, revise or close goes ahead exactly when the code that saves it reports
  success, and the two are one step. That it's then really on disk, with `--data`, is only tested.

**Where the proofs stop.** They start at profiles and offers that have already been read, and end at a
seeker's queue and at the text of a report. That each request is handed to these rules as it was
written, and that what's queued is sent, is only tested. It also isn't proved that a posting can't
expire, or a shutdown begin, between checking a request and carrying it out.

The proofs don't rule out a panic, such as when memory runs out, which ends that connection. They rely
on Stet's libraries, including `shared_state`, to run changes one at a time and to keep each one's
result.

## What's only tested

Reading requests, with the defaults for missing fields, and writing postings and reports aren't
proved. They're compared with a plain model, from request text to reply text. Tests are also all that
check the following.

- Pay with more than two digits after its point is refused, and so is a skill or place with an
  invisible character or a wide comma.
- An employer's connection carries out each valid request, once and as it was written, and
  `revise N`, `report N` and `close N` act on posting N and not another of theirs. A line that isn't
  printable costs them just that line, and an unknown command ends the connection.
- A seeker's connection subscribes with their profile, wakes and sends what's queued ahead of any
  reply, and sends nothing about other seekers. They're unsubscribed when it ends, even if only its
  sending side is closed, and are first sent what they were counted for.
- Over a whole run of changes, a seeker who reads their lines holds exactly the open postings that
  suit them. Each step is proved, and runs of them are compared with a plain model.
- A burst of adverts, or any number of open or closing postings, doesn't cut off a seeker who keeps
  up, and a server that's full of seekers still lets employers in.
- Newcomers are turned away before their queues can fill the memory, so employers get their replies
  and postings close while a crowd is catching up.
- Postings close on time, `list` sends the right lines, and refusals come in the right order.
- A request that fails for lack of memory leaves the same list before and after a restart.
- What's saved survives a kill, a power cut and failed writes. No number is used twice, and no profile
  is written. The right starts are refused, and `--retire` closes all of a name's postings.
- After a clean stop, a file that's cut short, changed or removed is refused or loses nothing. An
  older version's folder opens.
- Equal gains are listed in the order pay, part time, max-hours, remote, travel, skills.
- The right tokens are accepted, the quota has the right size and length, and the operator's settings
  take effect.
- A slow reader stays, and a stalled one is dropped and logged. slow/reader.stet tries the first on
  real sockets, and takes three minutes, so it's run by hand.
- The time limits hold, a seeker who was cut off is told so, and the server shuts down and restarts
  as described.

The limits on pay, hours, percentages and the minimum group are checked at run time, as each value
is read.

## The code

The rules are in src/pay.stet, matching.stet, concessions.stet, report.stet and notices.stet. The
other modules in src/ have these jobs:

| Modules | What they do |
|-|-|
| main, talk, seeker, employer | They start the server and run its connections. |
| fields, protocol | They read and write lines. |
| admission, quota | They decide whether a new seeker fits, and whether an employer may have another report. |
| broker, hub | The broker is the shared state, which connections read and change through the hub. Its longer proofs are in broker_proofs. |
| backlog | It's one seeker's queue of lines. |
| board, expiry, tables | The board is the open postings, which expiry closes on time. The board and the broker search their rows with tables. |
| journal, tally, owners | The journal saves the board. At the start, tally notices a log that has lost its end, and owners checks the postings' employers. |

The tests in src/scenes/ run the whole server on a simulated network, disk and clock, with a file
for each subject. The plain model is in src/broker.tests, and the scripts in test/ run the built
server on real sockets. To check everything, run `stet prove --thorough` and then
`stet test --thorough --scripts`.
