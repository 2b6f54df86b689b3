# Notes

## Open questions
None.

## Rules that must always hold
1. I only get a posting if I have the skills it asks for, its place and trips suit me, and some week
   that it offers suits me in both hours and pay.
2. If a one-off posting and I suit each other while I'm subscribed, I get it, once. Those aside, once
   I've read what I was sent, I hold exactly the open postings that suit me, on their current terms.
   I never get `posting N` twice without `closed N` between.
3. It makes no difference whether pay is given by the hour or by the year. I'm never sent a job that
   pays a cent less than I asked.
4. If I'm told that a concession would reach 7 more people, then making just that change reaches
   exactly 7 more, and loses nobody. As a revision, it sends exactly 7 a new posting, and closes it
   for nobody.
5. No employer is ever sent my profile, and it's never written to disk.
6. No employer is given a figure for a group smaller than the minimum, or can work one out from the
   other figures in the report or from their order. This promise is about one report. Gains stay
   exact and seekers don't sign in, so comparing reports, timing replies or filling the server can
   reveal more. README.md lists those under Limits.
7. No two concessions win the same person, except that the raise and the longer week may both win
   someone with a yearly minimum.
8. No other employer can revise, close or get a report on my posting.
9. I'm only dropped as stalled after ten minutes in which none of my waiting lines could be sent. So if
   I keep reading at the safe rate that README.md gives, I'm not, however many postings are open or
   close at once. Reading more slowly than new postings and revisions arrive does get me cut off, at
   1,000 behind.
10. With `--data`, whatever an employer was told is published, revised or closed stays so after a
    restart or a crash, and no posting number is used twice. Seekers are sent nothing of a change
    that can't be saved.
11. If I'm told `new 8`, then exactly 8 people were sent my job by that revision as a new posting.
12. With `--data`, a restart never changes which postings are open, or their terms, except by expiry
    or `--retire`. That holds after a request that failed too, unless the disk won't even let its
    record be removed before the server stops.
13. After a clean stop, a start that would lose a confirmed change is refused with exit code 4, each
    time, and changes no file. A crash needs no repair by hand. README.md's Limits says which damage
    can't be noticed.

## Other rules
- A subscription ends with its connection, so a seeker only gets the one-off postings that are
  published while they're connected. Closing just the sending side of the connection also ends it.
- Each subscribed connection counts as one person, and is reached once the posting is queued for it.
  However a subscription ends, what's queued is sent first, unless the connection has broken or
  stalled. A shutdown allows about three seconds for that. The last lines are left with the operating
  system, which may give up on a slow reader in less than ten minutes.
- A seeker's further lines each get `error already subscribed`, which comes after everything that was
  queued for them when the line was read.
- Seekers may hold 15 of every 16 connections that fit in the server's memory and open files, and
  the next one gets `bye server full`. The rest are kept so that employers can still sign in.
  Stopping strangers from filling the server is the proxy's job.
- A newcomer also gets `bye server full`, whatever their profile, if the seekers' queues could then
  take memory past 70% of the limit. That allows for every seeker falling 1,000 behind, and then for
  all that they have yet to read closing. Nobody who is already subscribed is dropped to make room.
- A seeker who falls 1,000 postings or revisions behind gets those, then `bye too far behind`, and
  isn't counted for later ones. The postings that were open when they subscribed don't count, and nor
  does `closed N`. A longer queue is sent 1,000 lines at a time, and the count starts again with each
  batch. The ten minutes of a stall start once the network's buffers are full, and it ends in a
  reset, with no `bye`.
- A posting closes exactly `open` after it was accepted, by the machine's clock, and `list` shows that
  time rounded down to a second. Postings that close together are closed lowest number first.
- A seeker holds a posting once it's queued for them, so `new` doesn't count someone who has yet to
  read it. Like the reach, it leaves out anyone who has been cut off.
- `new` is also withheld when the rest of the reach is under the minimum group, 0 included, since
  subtracting would give that group away.
- A revision that only changes `raise` or `open` sends seekers nothing. One that lists the same skills
  in another order changes the line, so it's sent.
- Refusals come in the order shutting down, no such open posting, fields, too many open postings,
  quota, not saved. `report`, `close` and `list` take no fields, and refuse any that they're given.
- A remote job's trips still count against a seeker's limit on travel.
- A seeker's yearly minimum is for the hours that they'd really work, and isn't scaled to full time.
- Pay is in one currency, in whole cents, and at most 1,000,000,000. It's refused if it has more
  than two digits after its point, even zeros, as in `52.000/year`, or a comma, as in `52,000/year`.
- Hours have up to two decimals, though zeros may follow those, as in `37.500`.
- The employer picks the size of the raise, which is rounded up to a cent. A report has no pay
  concession if that would be no raise at all, or would go over the limit on pay.
- The minimum group is 5 by default, and a gain of 0 is withheld like any other small one. Equal
  gains, and withheld ones, are listed in the order pay, part time, max-hours, remote, travel,
  skills.
- Names are compared by Unicode's default rules for case, so `İstanbul` isn't `istanbul`.
- A refused character is reported ahead of any other fault in its field. A posting that was saved with
  one keeps it until it's revised. Employers' names aren't checked for them.
- A tab or a mark that changes the direction of text isn't printable, even in a description.
- An unknown or repeated field is refused, so that a misspelled condition can't be ignored.
- A refused request doesn't use the quota or a posting number, even if it's refused as `not saved`.
- An employer who is silent for ten minutes is disconnected, and so is a client who hasn't subscribed
  or signed in and is silent for one. So is anyone, even a seeker or an employer, who stops for a
  minute partway through a line.
- Once a shutdown has begun, no advert is accepted. One that gets `error shutting down`, or no reply
  before the goodbye, should be sent again later.
- A restart ends all subscriptions and resets the quotas. Without `--data`, it also forgets the open
  postings, and numbers postings from 1 again.
- With `--data`, a one-off posting's number is saved too, so it can also get `error not saved`. A
  request that a crash or a lack of memory leaves with no reply may have taken effect, which `list`
  shows.
- A posting belongs to a name in `EMPLOYER_TOKENS`, exactly as it's spelled, so a new token keeps it.
  `--retire` takes exact spellings too, and may be given more than once. The server won't start if it
  can't save those closings, or if its folder is damaged or in use. The closings stay even if it then
  can't listen.
