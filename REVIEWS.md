# Reviews

## 2027-01-09, of 183263d
Two more bugs, both seen on the built server and both since fixed. Invisible characters are now refused.
CLERK stands for `pay=25/hour hours=40 place=york`.

### Bug, since fixed: when memory is short, a request that failed takes effect at the next restart
**Input.** Start with `STET_MEMORY=256M` and `--data DIR`. Have 25 employers each send
`publish CLERK open=30d | …` 200 times, with descriptions of 500 bytes. As acme, publish one more, which
is 5001. Connect 400 seekers who send `subscribe` and read at 100 KB a second. Two seconds later, send
`close 5001` as acme. Once the seekers have read everything, send `list`. Stop the server with SIGTERM,
start it again, and send `list`.

**Right answer.** The posting is closed or it isn't, and both lists agree. NOTES.md says that `list` shows
whether a request with no reply took effect, and rule 10 keeps a published posting across a restart.

**What it did.** The `close` got a reset and no reply. `list` still showed 5001, and `report 5001` gave
`reach 400`. **After the clean restart, it was gone.** With 300 seekers, the `close` worked.

With 564 seekers who didn't read, `revise` and `publish` did the same. A revision from 25 to 30 an hour
was listed at 25 until the restart, and at 30 after it. An advert that wasn't listed, and was sent to
nobody, was open after the restart. It also happened at 1 GB, with 20,000 postings and 700 such seekers.

While memory is that short, one posting whose time is up also stops everyone. On the 256 MB board, with
500 seekers who didn't read or even hold that posting, each `subscribe` and each employer's `list` got a
reset. That lasted until those seekers timed out, and `closed N` came 37 s late, where README.md allows two.

### Bug, since fixed: a seeker who keeps reading is cut off, and loses most of the open postings
**Input.** Start with `--daily-postings 2000`. As acme, send `publish CLERK open=30d | …` 1,000 times, with
descriptions of 500 bytes, and then publish nothing more. Subscribe a seeker with no conditions, on a
socket with the default buffers, who reads one line from it every second.

**Right answer.** They get all 1,000. Rule 9 says "If I keep reading I'm never cut off, however many
postings are open", and NOTES.md only disconnects one who "reads nothing for a minute".

**What it did.** After 61 s they were no longer counted in the reach. They got 213 postings and then a
reset, with no `bye`, and nothing was logged. A newcomer is sent the lowest numbers first, so connecting
again starts on the same ones. Two lines a second also got 213, and five a second got 429 of 20,000
postings with 200-byte descriptions. Readers of about 2 KB a second weren't cut off. The review below
tried slow readers, and missed this.

### For the owner to decide
1. **A clock that's briefly wrong closes postings for good.** In a simulation, it was set 31 days ahead for
   a few seconds. A posting with `open=30d` closed, and stayed closed once the clock was put right.
   NOTES.md does say that closing goes by the machine's clock.
2. **An invisible character makes a skill match nobody, with no error.** `skills=sql` with a zero-width
   space or a soft hyphen in it, as pasted text may have, is published and isn't sent to a seeker with
   `sql`. Nor is `rust，sql`, with a full-width comma. Should those be refused, as a no-break space is?

### Tried, with nothing else found
- The order of replies since 4f4329c: up to 5,000 further lines from a seeker who then half-closes, and a
  line that's too long, behind queues of 0, 999, 1,000, 1,001 and 2,000 postings.
- 20 shutdowns while ten connections pipelined adverts, comparing the replies with `list` after a restart.
  Shutdowns partway through a seeker's queue, which left no gap in what they got.
- A limit on file size that was hit and then lifted. A compacted log with either file removed or cut short.
- A pause of 70 s with requests waiting, and a simulated clock set back an hour. A quota of 1,000,000 used up.
- 1,000 postings expiring at once on a server full with 14,002 seekers, which held everyone up for 5 s.
- 78,454 characters in a skill, each in upper case, decomposed, and as a report prints it. Text that looks
  like HTTP or like the protocol's own lines. Two tokens for one employer, and odd names in the JSON form.

Not tried: a real power cut, a stalled disk, a real change of the clock, or a proxy in front.

## 2027-01-09, of 53aa912
Two bugs, seen on the built server and both since fixed. The owner has settled the first two questions:
`new` stays withheld, and closing a name's postings needs `--retire`. CLERK stands for
`pay=25/hour hours=40 place=york`.

### Bug, since fixed: a data file that's cut short is accepted, and confirmed changes are undone
**Input.** Start with `--data DIR` on an empty folder. As acme, send `publish CLERK open=30d | Job N`
for N from 1 to 10, and then `close 1`, waiting for each reply. Stop the server with SIGTERM. Run
`truncate -s 500 DIR/postings.0`, as an interrupted copy or restore would leave it. Start it again,
send `list`, and publish one more advert.

**Right answer.** It refuses to start, with exit code 4. NOTES.md says that it won't start if its
folder is damaged, and rule 10 says that confirmed changes stay and no number is used twice. The
server had stopped cleanly, so no write was left unfinished.

**What it did.** It started. `list` showed 1 to 4, so postings 5 to 10 were gone and the closed
posting 1 was open again, and a new seeker was sent all four. The next advert got `published 5`.
The log only said that 95 bytes "weren't complete lines". With the cut at the end of a record (405
bytes in my run), it did the same and **logged nothing**. It started after 143 of 146 cuts along that
file. One flipped bit in the last record also reopened posting 1, with a line in the log.

### Bug, since fixed: the reply to a seeker could overtake a posting
The review missed this one, and test/run.stet then failed on it in the gate.

**Input.** Subscribe 200 seekers, and publish an advert that suits them. As soon as its report has
arrived, have each seeker send another line.

**Right answer.** Each gets the posting, which was queued first, and then `error already subscribed`.

**What it did.** The error came first in 28,342 of 100,000 tries, though no posting was lost. With the
fix, it came first in none.

### For the owner to decide
Each of these was seen, and follows from what README.md or NOTES.md says.

1. **`new` doesn't answer the ticket's own example.** A job moves from York to Leeds, and its reach
   goes from 13 to 15. With 13 seekers in York and 15 in Leeds, 15 are sent it. With 13 in either and
   2 in Leeds, 2 are. Both get `reach 15` and `new withheld`, and the ticket asks for `new 15` in the
   first. This is the open question in NOTES.md. Should `new` be shown when nobody kept the posting?
2. **A slip in `EMPLOYER_TOKENS` closes postings for good, with nothing logged.** One start with
   `acme:TOKEN globex:TOKEN` (a space for the comma) closed globex's, and `Acme` for `acme` closed
   acme's. A start that left acme out closed them even though it then failed because the port was
   in use. Should closing them be logged, or need a flag?
3. **An employer can still learn about one person,** though SPEC.md says that they never see a profile.
   With four made-up seekers and two rare skills, 14 adverts found someone's least pay of 31.37 an
   hour, and that person was sent none. With no made-up seekers, `reach 8` and then `reach 9` after
   `remote=yes` gives away a withheld gain of 1. A withheld reach of 4 took 12 µs longer than one of 0.
4. **Strangers can keep employers out.** With 1,024 open files, 660 seekers and 44 connections that
   each sent one bad `subscribe` got the next employer `bye server full`.
5. **Seekers who don't read slow every advert, as well as taking memory.** With 20,000 postings open,
   500 of them took the server from 19 MB to 420 MB. An advert then took 0.3 to 0.7 s, up from under
   1 ms, and memory rose to 810 MB. Limits in README.md names the memory, but not the time.
6. **Closing 1,000 postings at once held up every client for 3.5 s,** with 10,000 of the largest
   profiles and 20 skills in each posting, even though nobody held one.
7. **A line break pasted into a description publishes its first part,** without how to apply. The rest
   gets `bye unknown command`, as a blank line does.
8. **A report can miss what costs the most readers.** With 50 seekers who want 30 an hour, CLERK gets
   every figure withheld, since the raise that's tried is 10%.

### Tried, with nothing else found
- 3,600 random steps against a model written afresh in exact fractions, comparing every line that two
  employers and about 50 seekers were sent, with pay a cent either side of each limit, and restarts.
- Odd numbers, names, Unicode, line endings, half-sent lines, wrong tokens and malformed token lists.
- 25 kills during 61,000 saved changes. A data folder that was full, in use, reached by a link or
  replaced while in use, and a file that was missing, empty or damaged in the middle.
- 6,000 connections publishing at once, and shutdowns during a burst to 8,000 seekers.
- Seekers reading as slowly as a line a second, or through up to 30,000 open postings while more
  arrived. The only ones cut off were in runs where the machine was overloaded, and where my publisher
  was timed, it had fallen behind and caught up in a burst.

Not tried: a power cut, a stalled disk, a change of the clock, or a limit on memory.
