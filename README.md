# Jobs That Match Both Ways

A job broker on TCP. Job seekers subscribe with their skills and their conditions on pay, hours and
travel, and employers publish offers with requirements of their own. A posting is delivered only
where both sides are satisfied. The employer is then told how many more people each single
concession would have reached. A job can be kept open, so that it's found later, revised and closed.
A report shows nobody's profile, but a determined employer can work one out from many reports: see
[Limits](#limits).

## Running it

    stet build
    export TOKEN=$(od -An -N16 -tx1 /dev/urandom | tr -d ' ')
    EMPLOYER_TOKENS=acme:$TOKEN tmp/main --listen 127.0.0.1:7000 --min-group 2 &

| Setting | Meaning |
|-|-|
| `EMPLOYER_TOKENS` | Who may publish, as `name:token` pairs with commas between them |
| `--listen HOST:PORT` | Where clients connect. There's no TLS, so put a TLS proxy before a public port, and have it limit each address's connections |
| `--min-group N` | The fewest people that an employer is given a figure for: 5 by default, and at least 2 |
| `--daily-postings N` | The most `publish`, `revise` and `report` requests that one employer may make in 24 hours: 200 by default |
| `--data DIR` | Where to save the open postings and the last posting number. Without it, nothing is saved |
| `--retire NAMES` | Employers, with commas between them, whose saved postings are to be closed for good. It logs how many for each. None of them may have a token |

Once it's listening, try this in the same bash session. Two seekers live near the job, and two don't.

    exec 3<>/dev/tcp/127.0.0.1/7000 4<>/dev/tcp/127.0.0.1/7000
    exec 5<>/dev/tcp/127.0.0.1/7000 6<>/dev/tcp/127.0.0.1/7000
    for fd in 3 4; do echo 'subscribe skills=sql places=york pay=50000/year' >&$fd; head -1 <&$fd; done
    for fd in 5 6; do echo 'subscribe skills=sql places=leeds' >&$fd; head -1 <&$fd; done

    exec 7<>/dev/tcp/127.0.0.1/7000
    echo "employer $TOKEN" >&7
    echo 'publish pay=25/hour hours=40 place=york skills=sql | Analyst, jobs@acme.example' >&7
    sed '/^end$/q' <&7
    head -1 <&3

After four lines of `subscribed`, it prints the employer's report, and what the first seeker gets:

    welcome acme
    published 1
    reach 2
    gain 2 remote=yes
    gain withheld pay=27.50/hour
    gain withheld part-time=yes
    gain withheld drop-skill=sql
    end
    posting 1 from=acme pay=25.00/hour hours=40 part-time=no place=york remote=no travel=0 skills=sql | Analyst, jobs@acme.example

## The protocol

A request is a line of printable UTF-8, of up to 16 KB. `error REASON` refuses it and changes
nothing. After `bye REASON`, the server closes the connection. A line that isn't printable, such as
one with a tab in it, gets `error not printable text` once an employer has signed in, and ends the
connection before that.

**A seeker** sends `subscribe FIELDS`, gets `subscribed`, and then gets a `posting` line for each
match until they close the connection. The open postings that suit them come first, lowest number
first. If one of those that they hold changes, they get its new line with `revised` as the first word,
and if it closes or no longer suits them, `closed N`. To change a profile, connect again. Every field
is optional, and leaving out a condition means that anything will do.

| Field | Meaning |
|-|-|
| `skills=rust,sql` | What they can do (up to 100) |
| `pay=25/hour` or `pay=52000/year` | The least that they'll accept |
| `hours=20-37.5` | The shortest and the longest week that they'll work |
| `places=york,leeds` | Where they'll commute to (up to 100). `places=` means remote jobs only |
| `travel=10` | The largest share of their time, in percent, that they'll spend on trips |

**The slowest safe rate of reading is 700 bytes a second.** A seeker is dropped as stalled after ten
minutes in which none of their waiting lines could be sent, which is logged at most once a
minute. The network only shows progress in steps, of up to about 360 KB with the default buffers, so
a slower reader can look like a stopped one. In a trial 300 bytes a second was enough, and 150
wasn't. A proxy or a larger receive buffer may make the steps larger. A seeker is also cut off, with
`bye too far behind`, once 1,000 new postings or revisions are waiting.

**An employer** sends `employer TOKEN`, gets `welcome NAME`, and then sends one line for each job:
`publish FIELDS | DESCRIPTION`. The description has up to 2,000 bytes, and should say how to apply.

| Field | Meaning | Its concession in a report |
|-|-|-|
| `pay=25/hour` or `pay=52000/year` | Required | `pay=27.50/hour` |
| `raise=10` | The size of that concession, in percent (10 by default). Seekers don't see it | |
| `hours=30` | Required: the hours in a week | |
| `max-hours=35` | The seeker may choose any week from `hours` up to this, for pay pro rata (`hours` by default, and never less) | `max-hours=40`, if it's under 40 |
| `part-time=yes` | The seeker may work fewer hours, for pay pro rata (`no` by default) | `part-time=yes` |
| `place=york` | Required | |
| `remote=yes` | The job can be done from anywhere (`no` by default) | `remote=yes` |
| `travel=20` | The share of time on trips, in percent (0 by default) | `travel=0` |
| `skills=rust,sql` | The seeker needs all of these (up to 20) | `drop-skill=rust`, for each |
| `open=30d` | How long it stays open, in whole `s`, `m`, `h` or `d`, from `1s` to `90d`. Without it, a posting is one-off, and only goes to those subscribed now | |

A yearly salary is the pay for `hours`, and pay is converted by those hours and a year of 52 weeks. A
posting shows `max-hours` straight after `hours`, and only when it's more. Skills and places are
names of up to 64 bytes with no spaces, such as `new-york`, and case doesn't matter. One that holds
an invisible character (any of Unicode's default-ignorable ones) or the comma U+FF0C or U+3001 is
refused, as in `error skills has the character U+200B`. U+200C and U+200D are allowed, since some
languages spell with them, so a name with one doesn't match the same name without it.

A report lists the largest gain first. Any figure under the minimum group size is `withheld`,
including the reach, and the order of those says nothing. Someone with a yearly minimum may be won by
either the raise or the longer week, and counts in both, so **those two gains can't be added up.** No
other two count the same person. A report doesn't count people who'd need over 40 hours, a larger
raise or two changes at once, so the costliest requirement may not show in it. NOTES.md has the finer
rules.

### Open postings

An employer may have 1,000 postings open, and has four more commands. If N isn't one of their own
open postings, the reply is `error no such open posting`.

| Command | Reply |
|-|-|
| `report N` | A report that begins `report N`, on the people subscribed now. Seekers are sent nothing |
| `revise N FIELDS \| DESCRIPTION` | A report that begins `revised N`, whose reach is everyone the job now suits, and which has a `new` line. It's written as `publish` is, and replaces the whole advert. `open=` sets a new closing time from now, and without it the time stays |
| `close N` | `closed N`. It can't be reopened |
| `list` | A line like `open 1 closes=2027-02-08T10:00:00Z pay=…` for each of their open postings, and then `end` |

Straight after its reach, the reply to `revise` says how many people were just sent the job as a new
posting, including any who lost it in an earlier revision. Say that six seekers will work in York,
eight in Leeds and seven in either. Moving a job from York to Leeds gets:

    revised 1
    reach 15
    new 8
    gain 6 remote=yes
    gain withheld pay=27.50/hour
    gain withheld part-time=yes
    end

It's `new withheld` if that count is under the minimum group, or if the rest of the reach is, since
subtracting would give away how many kept the posting. Both include 0. So **`new withheld` can mean
that the job was new to hardly anyone, or to nearly everyone that it reaches.**

`close` and `list` use no quota. When a posting's time is up, those who hold it get `closed N` within
two seconds.

With `--data`, each change is on disk before anyone hears of it, or else gets `error not saved`. If a
request gets no reply, `list` shows whether it took effect, and says the same after a restart. Time
runs on while the server is down. Profiles, subscriptions and quotas are never saved.

If the folder has unexpired postings of a name that isn't in `EMPLOYER_TOKENS`, the server logs each
such name and its number of postings, closes nothing and exits with code 2. Mend the name, or if
that employer has left, start once with `--retire NAME`. Retiring a name that has a token also gets
exit code 2, and retiring one with no postings is harmless.

The folder holds a log, in `postings.0` and `postings.1`, and `postings.count`, which says how long
the log was when the server last started or stopped cleanly. Back up all three, while it's stopped.
A start that finds less than that, or finds the count damaged or missing, exits with code 4 and
leaves the files as they are. Restore a backup, or if just changes or the count are lost, run
`echo 0 > postings.count` there to go on with what's left. A crash needs no repair. An older version's
folder opens as it is, but that version can't open it again afterward.

## Limits

**The promise of privacy is about one report. Comparing many can reveal one person's profile.** Gains
are exact, so the figures for two nearly equal offers can be subtracted. Seekers don't sign in, so
four made-up ones lift a real person over a minimum of five. In a trial, an employer who knew two
rare skills of one person found their least pay to the cent, their hours and their limit on travel
with 57 adverts, none of which that person was sent. An operator can limit this, though not rule it
out, by admitting only known seekers at the proxy and by lowering `--daily-postings`.

- **Two reports can give away a small group that a revision won, kept or lost.** For example, the
  earlier reach plus `new`, less the later reach, is how many lost the posting, if nobody came or went.
- **Reply times can give away a withheld reach.** A reply comes some 10 µs later for each seeker who
  was reached. On the same machine, 60 adverts of each kind told a withheld 4 from a withheld 0.
- **`bye server full` can give away the number of subscribers,** to whoever fills the server.
- **Stopping strangers from filling the server is the proxy's job.** A stranger can take every
  seeker's place, and with connections that never subscribe, the employers' places too. Behind a
  proxy the server can't tell clients apart, so have the proxy limit each address's connections.
- **With `--data`, every client waits while a change is synced,** so a stalled disk stalls the server.
  If the disk won't even let a failed change be removed, and the server stops before it recovers, a
  change that got `error not saved` may be there after the restart.
- **After a crash, damage to the end of the log can't be told from an unfinished write.** If it's then
  cut short, or its last record is damaged, changes made since the last start can be lost with no
  refusal. The same goes for a stop at which the disk wouldn't take the count, which is logged, and for
  an older version's folder until its first start. A folder that has lost both the count and the log's
  record of it passes for an older or a new one.
- **Seekers who are catching up leave room for fewer others.** Each needs about 40 bytes for each
  posting that they have yet to read. With `STET_MEMORY=256M` and 5,000 open postings, some 570 who
  don't read fit, and the next gets `bye server full`. Of those who have caught up, 1,279 fit.
- **Open postings are held in memory,** at up to about 4 KB each, and if they fill it, adverts get a
  reset and change nothing. No room is kept for the closings of postings that a seeker has already
  read. So requests can also fail if a full server's seekers each read over 5,000 and stop, and those
  all close, until the seekers read on or are dropped.
- **Closings are late if too many are due at once.** 2,000 small postings held by 9,000 seekers took
  under a second. The largest postings and profiles took nearly as long with only 1,000 seekers.

## What's proved

**Matching**
- A job matches a seeker exactly when they have all of its skills, can get to it and accept its trips,
  and it offers some week whose hours and pay suit them. That may be a longer or shorter week than
  `hours`, if the job allows one.
- Pay is compared without rounding, so that week never pays less than they asked. A job matches the
  same people whether it gives an hourly rate or the salary that it comes to.

**Delivery.** Each seeker has a queue of lines, which their connection takes in batches to send.
- A new posting is queued once for every seeker that it matches, and for nobody else. A newcomer's
  queue starts with just the open postings that suit them, lowest number first.
- A revision or a closing queues just what each seeker needs to stay up to date. That's never a
  posting that they already hold, news of one that they don't, or a revision with the same offer and
  description.
- Nothing more is queued for a seeker who has been cut off. That happens exactly when 1,000 postings
  or revisions have been queued since their last batch. Closings, and the postings that they found on
  subscribing, don't count.
- A batch is the first 1,000 lines of the queue, or all of it, in order. The rest stays queued, and is
  handed to the connection if the subscription ends.
- Subscribing, leaving and taking a batch change no other seeker's queue. If there's memory for it, a
  subscription is turned away exactly when the server has as many seekers as it allows.

**Reports.** They count the seekers who are subscribed and haven't been cut off.
- The reach is how many the job suits. For a new posting, that's how many it was queued for.
- Each gain is how many more the job would suit with just that change. Making that change as a
  revision is a new posting to exactly that many of the same seekers, and closes it for none of them.
- A gain or the reach is withheld exactly when it's under the minimum group.
- Only a revision has `new`, which is how many it was queued for as a new posting. It's withheld
  exactly when it, or the rest of the reach, is under the minimum group.
- A concession changes just the term that it names, and loses no reader. A raise is the given
  percentage, rounded up to a cent, and is left out only if it's no raise at all or goes over the
  limit on pay.
- Each concession is listed once, with the largest gain first and the withheld ones last. The order
  of ties depends only on the offer.
- If all that keeps someone from a job is its place, its trips or one of its skills, a listed
  concession wins them. The same goes for its hours, if there's a week of up to 40 that they'd work at
  its rate of pay.

**Privacy.** This is about one report. It doesn't cover comparing reports, how long a reply takes or
`bye server full` (see [Limits](#limits)).
- A report says nothing about the seekers beyond the figures that it shows: any two sets of seekers
  with the same figures get the employer the same text. No other reply to an employer is worked out
  from the seekers.
- Nobody counts in two gains, except that the raise and the longer week may both win someone with a
  yearly minimum. Each of those two can also win someone whom the other doesn't, so subtracting them
  doesn't give the size of a group.

**Employers**
- Nothing is published, revised or reported on until the employer's token has been accepted and their
  quota found to have some left. They're only given the report once the quota has been charged.
- An employer can only revise, close or get a report on a posting that was found to be open and
  theirs. Expiry only closes postings whose time is up, and the check of names at the start only
  closes those of employers who are being retired.
- A revision keeps the posting's number and employer, replaces its advert, and keeps its closing time
  unless it gives a new one.
- An advert with `open=` is refused as one too many exactly when its employer already has 1,000 open.
- A request to publish, revise, report or close only goes ahead if a check finds that no shutdown has
  begun.
- A request to publish, revise or close goes ahead exactly when the code that saves it reports
  success, and the two are one step. That it's then really on disk, with `--data`, is only tested.

**Where the proofs stop.** They start at profiles and offers that have already been read, and end at a
seeker's queue and at the text of a report. That each request is handed to these rules as it was
written, and that what's queued is sent, is only tested. It also isn't proved that a posting can't
expire, or a shutdown begin, between checking a request and carrying it out.

The proofs don't rule out a panic, such as when memory runs out, which ends that connection. They rely
on Stet's libraries, including `shared_state`, to run changes one at a time and to keep each one's
result.

## What's only tested

- Reading requests, with the defaults for missing fields, and writing postings and reports. These are
  compared with a plain model, from request text to reply text.
- That pay with more than two digits after its point is refused, and so is a skill or place with an
  invisible character or a wide comma.
- That an employer's connection carries out each valid request, once and as it was written, and that
  `revise N`, `report N` and `close N` act on posting N and not another of theirs. That a line that
  isn't printable costs them just that line.
- That a seeker's connection subscribes with their profile, wakes and sends what's queued ahead of any
  reply, and sends nothing about other seekers. That they're unsubscribed when it ends, even if only
  its sending side is closed, and are first sent what they were counted for.
- That over a whole run of changes, a seeker who reads their lines holds exactly the open postings that
  suit them. Each step is proved, and runs of them are compared with a plain model.
- That a burst of adverts, or any number of open or closing postings, doesn't cut off a seeker who
  keeps up, and that a server that's full of seekers still lets employers in.
- That newcomers are turned away before their queues can fill the memory, so that employers get their
  replies and postings close while a crowd is catching up.
- That postings close on time, what `list` sends, and the order of refusals.
- That a request which fails for lack of memory leaves the same list before and after a restart.
- That what's saved survives a kill, a power cut and failed writes, that no number is used twice, that
  no profile is written, which starts are refused, and that `--retire` closes all of a name's.
- That after a clean stop, a file that's cut short, changed or removed is refused or loses nothing,
  and that an older version's folder opens.
- That the order for ties is pay, part time, max-hours, remote, travel, skills.
- Which tokens are accepted, the size and length of the quota, and the operator's settings.
- That a slow reader stays, and a stalled one is dropped and logged. slow/reader.stet tries the first
  on real sockets, and takes three minutes, so it's run by hand.
- The time limits, saying goodbye to a seeker who was cut off, shutting down and restarting.

The limits on pay, hours, percentages and the minimum group are checked at run time, as each value
is read.

With 10,000 seekers, a posting that reaches them all took about 0.15 s. With the largest profiles
and offer, a report took about 0.5 s, during which other clients wait.

## The code

In src/, pay, matching, concessions, report and notices are the rules. broker is the shared state,
which hub lets connections read and change, and backlog is a seeker's queue. board is the open
postings, which expiry closes on time and journal saves. At the start, tally notices a log that has
lost its end, and owners checks the postings' employers. fields and protocol read and write lines,
and talk, seeker and employer run the connections.
