# Notes

## Rules that must always hold
1. I only get a posting if I have the skills it asks for, its place and trips suit me, and some week
   that it offers suits me in both hours and pay. It makes no difference whether pay is given by the
   hour or by the year, and I'm never sent a job that pays a cent less than I asked.
2. If a one-off posting and I suit each other while I'm subscribed, I get it, once. Those aside, once
   I've read what I was sent, I hold exactly the open postings that suit me, on their current terms.
   I never get `posting N` twice without `closed N` between.
3. The figures that I'm shown are exact. If a concession would gain 7, then making just that change
   reaches exactly 7 more and loses nobody, and as a revision it sends exactly 7 a new posting and
   closes it for nobody. If I'm told `new 8`, that revision sent my job to exactly 8 as a new posting.
4. No two concessions win the same person, except that the raise and the longer week may both win
   someone with a yearly minimum.
5. No employer is ever sent my profile, and it's never written to disk.
6. No employer is given a figure for a group smaller than the minimum, or can work one out from the
   other figures in the same report or from their order. README.md's Limits says what can be learned
   in other ways.
7. No other employer can revise, close or get a report on my posting.
8. I'm only dropped as stalled after ten minutes in which none of my waiting lines could be sent. So if
   I keep reading at the safe rate that README.md gives, I'm not, however many postings are open or
   close at once. Reading more slowly than new postings and revisions arrive does get me cut off, at
   1,000 behind.
9. With `--data`, a restart or a crash never undoes what an employer was told, and never uses a posting
   number twice. Nor does a restart change the open postings or their terms, except by expiry or
   `--retire`, even after a request that failed. Seekers are sent nothing of a request that can't be
   saved. A crash needs no repair by hand, and after a clean stop, a start that would lose a confirmed
   change is refused with exit code 4, each time, and changes no file. README.md's Limits has the
   exceptions: damage that can't be noticed, and a disk that won't let a failed change be removed.

## Other rules

### Seekers
- A subscription ends with its connection, even if only the sending side is closed. What's queued is
  sent first, unless the connection has broken or stalled. A shutdown allows about three seconds for
  that. The last lines are left with the operating system, which may give up on a slow reader in less
  than ten minutes.
- A seeker's further lines each get `error already subscribed`, which comes after everything that was
  queued for them when the line was read.
- A newcomer gets `bye server full` once seekers hold 15 of every 16 connections that fit in the
  server's memory and open files. The rest are kept so that employers can still sign in.
- A newcomer also gets that, whatever their profile, if the seekers' queues could then take memory past
  70% of the limit. That allows for every seeker falling 1,000 behind, and then for all that they have
  yet to read closing. Nobody who is already subscribed is dropped to make room.
- A seeker who is cut off gets all that was queued for them before `bye too far behind`. The ten minutes
  of a stall start once the network's buffers are full, and it ends in a reset, with no `bye`.

### Matching and reports
- Each subscribed connection counts as one person. They're reached, and hold a posting, once it's queued
  for them, so `new` doesn't count someone who has yet to read an earlier version.
- A remote job's trips still count against a seeker's limit on travel.
- A seeker's yearly minimum is for the hours that they'd really work, and isn't scaled to full time.
- Withheld gains are listed in the same order as equal ones.

### Requests
- Pay is in one currency, in whole cents, and at most 1,000,000,000. It's refused if it has more
  than two digits after its point, even zeros, as in `52.000/year`, or a comma, as in `52,000/year`.
- Hours have up to two decimals, though zeros may follow those, as in `37.500`.
- A posting's number is just digits, and may begin with zeros.
- Skills and places are compared by Unicode's default rules for case, so `İstanbul` isn't `istanbul`.
  A repeated one counts once.
- A refused character is reported ahead of any other fault in its field. A posting that was saved with
  one keeps it until it's revised.
- A mark that changes the direction of text isn't printable, even in a description.
- An unknown or repeated field is refused, so that a misspelled condition can't be ignored. `report`,
  `close` and `list` take no fields.
- Refusals come in the order shutting down, no such open posting, fields, too many open postings,
  quota, not saved. A refused request doesn't use the quota or a posting number.
- An employer who is silent for ten minutes is disconnected, and so is a client who hasn't subscribed
  or signed in and is silent for one. So is anyone who stops for a minute partway through a line.

### Open postings
- A posting closes exactly `open` after it was accepted, and `list` shows that time rounded down to a
  second. Postings that close together are closed lowest number first.
- A revision that only changes `raise` or `open` sends seekers nothing. One that lists the same skills
  in another order changes the line, so it's sent.

### Stopping and starting
- Once a shutdown has begun, no advert is accepted. One that gets `error shutting down`, or no reply
  before the goodbye, should be sent again later.
- Without `--data`, a restart numbers postings from 1 again. With it, a one-off posting's number is
  saved too, so it can also get `error not saved`.
- A posting belongs to a name in `EMPLOYER_TOKENS`, exactly as it's spelled, so a new token keeps it.
  `--retire` takes exact spellings too, and may be given more than once. Its closings stay even if the
  server then can't listen.
