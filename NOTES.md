# Notes

## Open questions
None.

## Rules that must always hold
1. I only get a posting if I have the skills it asks for, its place and trips suit me, and some week
   that it offers suits me in both hours and pay.
2. If a posting and I suit each other while I'm subscribed, I get it, once.
3. It makes no difference whether pay is given by the hour or by the year. I'm never sent a job that
   pays a cent less than I asked.
4. If I'm told that a concession would reach 7 more people, then making just that change reaches
   exactly 7 more, and loses nobody.
5. No employer is ever sent my profile, and it's never written to disk.
6. No employer is given a figure for a group smaller than the minimum, or can work one out from the
   other figures in the report or from their order. This promise is about one report. Gains stay
   exact and seekers don't sign in, so comparing reports, timing replies or filling the server can
   reveal more. README.md lists those under Limits.
7. No two concessions win the same person, except that the raise and the longer week may both win
   someone with a yearly minimum.

## Other rules
- A subscription ends with its connection, so a seeker only gets what's published while they're
  connected. Closing just the sending side of the connection also ends it.
- Each subscribed connection counts as one person, and is reached once the posting is queued for it.
  However a subscription ends, what's queued is sent first, unless the connection has broken or
  stalled. A shutdown allows about three seconds for that.
- Seekers may hold 15 of every 16 connections that fit in the server's memory and open files, and
  the next one gets `bye server full`. The rest are kept so that employers can still sign in.
  Stopping strangers from filling the server is the proxy's job.
- A seeker who falls 1,000 postings behind gets those, then `bye too far behind`, and isn't counted
  for later ones. One who reads nothing for a minute while postings wait is disconnected. That
  minute starts once the network's buffers are full.
- A remote job's trips still count against a seeker's limit on travel.
- A seeker's yearly minimum is for the hours that they'd really work, and isn't scaled to full time.
- Pay is in one currency, in whole cents, and at most 1,000,000,000. It's refused if it has more
  than two digits after its point, even zeros, as in `52.000/year`, or a comma, as in `52,000/year`.
- Hours have up to two decimals, though zeros may follow those, as in `37.500`.
- The employer picks the size of the raise, which is rounded up to a cent. A report has no pay
  concession if that would be no raise at all, or would go over the limit on pay.
- The minimum group is 5 by default, and a gain of 0 is withheld like any other small one. Equal
  gains, and withheld ones, are listed in the order pay, part time, max-hours, remote, travel,
  skills.
- Names are compared by Unicode's default rules for case, so `İstanbul` isn't `istanbul`.
- A tab or a mark that changes the direction of text isn't printable, even in a description.
- An unknown or repeated field is refused, so that a misspelled condition can't be ignored.
- A refused advert doesn't use the quota. An employer who is silent for ten minutes is disconnected,
  and so is a client who hasn't subscribed or signed in and is silent for one. So is anyone, even a
  seeker or an employer, who stops for a minute partway through a line.
- Once a shutdown has begun, no advert is accepted. One that gets `error shutting down`, or no reply
  before the goodbye, should be sent again later.
- A restart ends all subscriptions, resets the quotas, and numbers postings from 1 again.
