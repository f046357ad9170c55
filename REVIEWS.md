# Reviews

## 2027-01-07, after `--withdraw` (8f65b0c)

**No bug found.** There are some gaps for the owner to decide on, below.

I ran the built program against scripted servers, and tried:
- 4,000 random flights with plain runs, `--settle` and `--withdraw`, against a separate model. They
  had ties, duplicates, midnight and the edges of the HHMM range. The results and records all agreed.
- odd options and times, feeds that were malformed or cut short, 80,000 unreadable messages (0.1 s),
  and records with unknown, null, repeated or deeply nested fields
- about 40 kinds of reply to a fetch or a correction, lost replies, stale fetches, five analysts at
  once, and a run that was killed during its correction and then started again
- the pacing at three limits, with dropped connections and 503s. None was exceeded.

I didn't try HTTPS, or sit through the two minutes of 429s or a silent server, which the tests cover.

### For the owner to decide

Each was seen, and the worst are first. Unless it says otherwise, RG2 is as in TICKET.md: its feed
has landed `1215`, and revision 2 of its record has a landed ruling for 11:40.

1. **A stale fetch makes `--withdraw` report success while the ruling stays.** Revision 1 had the
   feed's three times, and a replica still gives it out, in spite of `no-cache`.
   `--withdraw RG2 --event landed` says `unchanged at revision 1`, with no star and exit 0. That
   breaks rule 13 in NOTES.md as it's worded. `--settle` does the same if it's given a revision from
   before its ruling was withdrawn. I don't count it as a bug, since only a post could show that the
   fetch is stale, and the ticket's first case forbids one. Can the real server answer from a replica?
2. **A colleague's newer ruling is removed without a word.** The server takes the withdrawal as
   revision 3, and the reply is lost. A colleague then rules that landed was 12:20. The command posts
   again, removes that ruling too, and says `corrected, now revision 5`, with exit 0. The same happens
   after a 409, and `--settle` overwrites such a ruling. Should a ruling that changes while the command
   runs be a conflict?
3. **A mistaken ruling and its withdrawal lose a time that only the record had.** The record has
   landed 12:18, issued at 12:40, which plain runs keep. After `--settle` and `--withdraw` it has the
   feed's older 12:15, with exit 0, and neither command printed 12:18. Should `--settle` keep or print
   what it replaces?
4. **A ruling on an event that the feed has no actual for can't be withdrawn,** as NOTES.md asks. The
   `CONFLICT` line shows `-` or `~12:10` for landed, as if the ruling were gone, and the next plain
   run gives `*11:40` with exit 0. The same mistake on a canceled flight would stay for good.
5. **A repeated option silently drops the first.** `--withdraw RG2 --event landed --event airborne`
   leaves the landed ruling. `--settle RG2 --landed 11:41 --settle RG3 --airborne 10:20 --why x` puts
   both rulings on RG3. Both exit 0. Should they exit 2?
6. **A withdrawal can fall back on an actual that an unreadable message corrected.** With a later
   landed actual written as `12:18`, it posts 12:15, names the message and exits 1. If instead that
   message's flight is `"RG2 "`, with a space, it posts 12:15, says nothing and exits 0.
7. **A flight whose messages are all unreadable gets no line,** though rule 9 in NOTES.md says that
   every flight in the feed does. If RG2's only message has the time `2400`, the totals say
   `0 flights`. Standard error does name RG2, and the exit code is 1.
8. **A record's seconds can make a conflict that can't be seen.** A recorded off-block at 10:15:30 and
   an airborne message for `1015` give `10:15`, `10:15` and `CONFLICT: airborne is before off-block`.
   `--show` doesn't print the seconds either.

The limits that README.md gives as intended behave as it says. An actual issued in 2072 beats a real
correction, and a flight that's 20 hours late is posted a day early, both with exit 0. A `deicing`
time is left after airborne, and a settled conflict is reported again if its fetch is refused.

## 2027-01-07, a second look at the same code (68379f2)

**No bug found.** There are seven more gaps for the owner, below.

I ran the built program against scripted servers, on what the review above left out:
- HTTPS with a trusted, an untrusted and a misnamed certificate, chunked replies, redirects after a
  correction was taken, and addresses with a path, a closing slash or a query
- in real time, two minutes of 429s, silent and slow servers, a failing feed, and a Retry-After that's
  a date, a fraction, nonsense or over a day. The movements server was waited for, and given up on,
  as README.md says.
- 1,500 random flights whose messages came in over seven runs, with 300 rulings tried midway and
  withdrawals after. Each flight that ended with no ruling had the same times, and was a conflict or
  not, as in a single run. No correction lost an actual or had actuals out of order.
- the pacing at five more limits, up to 1,000 a second, and after a suspended run. None was exceeded.
- three signals at three points in a run, a full output device, odd text in reasons and messages,
  times in the years 0 and 9999, and extreme revisions
- a feed of 900,000 messages, 100,000 unreadable ones of each of seven kinds, and a message and a
  record with 200,000 fields. Each took under a second.

### For the owner to decide

Each was seen, and the worst are first. The day is 2026-12-01, and unless it says otherwise, RG2's
feed is as in TICKET.md. The first four put or leave a wrong time on the server, with exit 0.

1. **A ruling that lacks its `+1` is posted a day early, and no message can mend it.** RG2 is due at
   23:50, and its line has `00:20+1`, `00:15+1` and a conflict. `--settle RG2 --off-block 00:05`, with
   a reason, posts an off-block that's 24 hours and 10 minutes before airborne. Later runs say
   `unchanged`. A doubtful day invites this, since the table prints `07:00` for a flight that left at
   `07:00+1`. Even `10:05-400` is taken. Should a ruling that far from the other times be refused?
2. **A timestamp that's far too early replaces a good actual.** The record has off-block 10:05. The
   feed gains an off-block actual for `2026-11-30T10:05:00Z`, issued at 10:20, and that's posted. So is
   `0001-01-01T00:00:00Z`, which some systems write for no time at all. README.md does say that a
   timestamp is never doubtful. But one that's too late is held back. Should one that's too early be?
3. **An actual for a time that hadn't yet come is posted,** if it's at most twelve hours ahead. Landed
   `2215`, issued at 12:16, is posted. So is README.md's own example of a mistyped time, off-block
   `1050` issued at 10:06, if a run comes before the airborne message. Later runs report the conflict,
   but the record keeps 10:50, and only `--show` says that it's there. Is twelve hours too generous?
4. **A cache in front of the feed hides new messages.** The records are fetched with `no-cache`, but
   the feed isn't. Behind a cache that obeys that header, the feed gained landed `1218`, issued at
   12:30, and the next run said `12:15` and `unchanged at revision 2`. README.md warns only of stale
   records. Should the feed be asked with `no-cache` too?
5. **"A busy server is waited for" isn't true of the feed server.** 429s with no Retry-After end the
   run after five seconds, and one with `Retry-After: 300` ends it at once, as does a single 500. A
   silent feed takes four minutes, with nothing printed until then. All exit 3, and post nothing.
6. **A server that answers every correction with a 500 is never given up on.** Each flight gets five
   corrections, takes eight seconds and ends `UNCONFIRMED`. I ran eight, and 200 would take 27 minutes.
   That's the rule as it was asked for, but the wait is like the one that it was meant to end.
7. **Some trouble that could be got past fails the flight or the run,** with a reason and exit 3:
   - A fetch that gets a 408 or a 524 has one try, though NOTES.md says four "after errors".
   - A server that takes 11 seconds over each fetch counts as dead. The ten-second limit can't be
     changed, and README.md doesn't give it.
   - A whole feed over HTTPS is refused if it has no length and the server just drops the connection
     after it. The message says to set `Request.allow_close_delimited`, which an analyst can't do.
   - A record with one unreadable report, such as one with no `issued`, can't be mended by `--settle`,
     even on that event.
