# Notes

## Open questions
- **An employer can work out one person's profile from many reports.** SPEC.md asks for exact gains,
  and also for profiles and small groups to stay hidden. One report keeps both promises, as long as
  the seekers in it are real. But anyone may subscribe, so four made-up seekers lift one real person
  over the minimum of five, and the figures of two nearly equal offers can be subtracted. In a
  trial, an employer who knew two rare skills of one person found their least pay to the cent, their
  hours and their limit on travel with 57 adverts, of the day's 200. The person was sent none of
  them. Making seekers sign in would stop the made-up ones. Only blurring the figures would stop the
  subtracting, and then gains wouldn't be exact. For now gains stay exact, only employers with a
  token can publish, and each has a daily quota. Which promise should give way?
- **Do two smaller leaks matter?** Replies come some 10 µs later for each seeker who was reached, so
  on the same machine 60 adverts of each kind told a withheld 4 from a withheld 0. And whoever fills
  the server can count its subscribers by when it says `bye server full`. Nothing hides either.
- **Should strangers be able to fill the server?** Seekers don't sign in, so a stranger can take
  every seeker's place, and with connections that never subscribe, the employers' places too. One
  Internet address gets only part of them, but behind a proxy the server can't tell clients apart.
  For now the proxy has to limit each address's connections.
- **Should "offer more hours" be a concession, or a raise of whatever size it takes?** A 30-hour job
  that 50 people skip as too short, and 30 as paying 20% too little, reports only `gain 5
  remote=yes`. More hours would win some of the same people as a raise, so the figures would no
  longer count separate groups. For now there's no such concession, and the employer picks the raise.
- **How large is the minimum group?** SPEC.md doesn't say. It's 5 unless the operator sets another.
- **Should a subscription outlast its connection?** SPEC.md speaks of a broker and not of storage,
  so it doesn't, and no profile is ever written to disk. A seeker who is offline isn't reached.

## Rules that must always hold
1. I only get a posting if I have the skills it asks for, and it meets my conditions on pay, hours
   and travel.
2. If a posting and I suit each other while I'm subscribed, I get it, once.
3. It makes no difference whether pay is given by the hour or by the year. I'm never sent a job that
   pays a cent less than I asked.
4. If I'm told that a concession would reach 7 more people, then making just that change reaches
   exactly 7 more.
5. No employer is ever sent my profile. (The first question above is about working it out.)
6. No employer is given a figure for a group smaller than the minimum, or can work one out from the
   other figures in the report or from their order.

## Other rules
- A seeker only gets what's published while they're subscribed. Closing just the sending side of the
  connection also ends a subscription.
- Each subscribed connection counts as one person, and is reached once the posting is queued for it.
  However a subscription ends, what's queued is sent first, unless the connection has broken or
  stalled. A shutdown allows about three seconds for that.
- Seekers may hold 15 of every 16 connections that fit in the server's memory and open files, and
  the next one gets `bye server full`. The rest are kept so that employers can still sign in.
- A seeker who falls 1,000 postings behind gets those, then `bye too far behind`, and isn't counted
  for later ones. One who reads nothing for a minute while postings wait is disconnected. That
  minute starts once the network's buffers are full.
- A remote job's trips still count against a seeker's limit on travel.
- A seeker's yearly minimum is for the hours that they'd really work, and isn't scaled to full time.
- Pay is in one currency, in whole cents, and at most 1,000,000,000. Hours have up to two decimals.
  A point is always a decimal point, so `52.000/year` means 52 a year, and `52,000` is refused.
- A raise is rounded up to a cent. A report has no pay concession if that would be no raise at all,
  or would go over the limit on pay.
- A gain of 0 is withheld like any other small one. Equal gains, and withheld ones, are listed in the
  order pay, part time, remote, travel, skills.
- Names are compared by Unicode's default rules for case, so `İstanbul` isn't `istanbul`.
- A tab or a mark that changes the direction of text isn't printable, so one ends the connection,
  even in a description.
- An unknown or repeated field is refused, so that a misspelled condition can't be ignored.
- A refused advert doesn't use the quota. An employer who is silent for ten minutes is disconnected,
  and so is a client who hasn't subscribed or signed in and is silent for one. So is anyone, even a
  seeker or an employer, who stops for a minute partway through a line.
- Once a shutdown has begun, no advert is accepted. One that gets `error shutting down`, or no reply
  before the goodbye, should be sent again later.
- A restart ends all subscriptions, resets the quotas, and numbers postings from 1 again.
