# Reviews

## 2027-01-07, after `--withdraw` (8f65b0c)

**No bug found.** There are some gaps for the owner to decide on, below.

I ran the built program against scripted servers, and tried:
- 4,000 random flights with plain runs, `--settle` and `--withdraw`, against a separate model. They
  had ties, duplicates, midnight and the edges of the HHMM range. The results and records all agreed.
- odd options and times, feeds that were malformed or cut short, 80,000 unreadable messages (0.1 s),
  and records with unknown, null, repeated or deeply nested fields
- about 40 kinds of reply to a fetch or a correction, lost replies, stale fetches, five analysts at
  once, and a run that was killed during its correction and then started again
- the pacing at three limits, with dropped connections and 503s. None was exceeded.

I didn't try HTTPS, or sit through the two minutes of 429s or a silent server, which the tests cover.

### For the owner to decide

Each was seen, and the worst are first. Unless it says otherwise, RG2 is as in TICKET.md: its feed
has landed `1215`, and revision 2 of its record has a landed ruling for 11:40.

1. **A stale fetch makes `--withdraw` report success while the ruling stays.** Revision 1 had the
   feed's three times, and a replica still gives it out, in spite of `no-cache`.
   `--withdraw RG2 --event landed` says `unchanged at revision 1`, with no star and exit 0. That
   breaks rule 13 in NOTES.md as it's worded. `--settle` does the same if it's given a revision from
   before its ruling was withdrawn. I don't count it as a bug, since only a post could show that the
   fetch is stale, and the ticket's first case forbids one. Can the real server answer from a replica?
2. **A colleague's newer ruling is removed without a word.** The server takes the withdrawal as
   revision 3, and the reply is lost. A colleague then rules that landed was 12:20. The command posts
   again, removes that ruling too, and says `corrected, now revision 5`, with exit 0. The same happens
   after a 409, and `--settle` overwrites such a ruling. Should a ruling that changes while the command
   runs be a conflict?
3. **A mistaken ruling and its withdrawal lose a time that only the record had.** The record has
   landed 12:18, issued at 12:40, which plain runs keep. After `--settle` and `--withdraw` it has the
   feed's older 12:15, with exit 0, and neither command printed 12:18. Should `--settle` keep or print
   what it replaces?
4. **A ruling on an event that the feed has no actual for can't be withdrawn,** as NOTES.md asks. The
   `CONFLICT` line shows `-` or `~12:10` for landed, as if the ruling were gone, and the next plain
   run gives `*11:40` with exit 0. The same mistake on a canceled flight would stay for good.
5. **A repeated option silently drops the first.** `--withdraw RG2 --event landed --event airborne`
   leaves the landed ruling. `--settle RG2 --landed 11:41 --settle RG3 --airborne 10:20 --why x` puts
   both rulings on RG3. Both exit 0. Should they exit 2?
6. **A withdrawal can fall back on an actual that an unreadable message corrected.** With a later
   landed actual written as `12:18`, it posts 12:15, names the message and exits 1. If instead that
   message's flight is `"RG2 "`, with a space, it posts 12:15, says nothing and exits 0.
7. **A flight whose messages are all unreadable gets no line,** though rule 9 in NOTES.md says that
   every flight in the feed does. If RG2's only message has the time `2400`, the totals say
   `0 flights`. Standard error does name RG2, and the exit code is 1.
8. **A record's seconds can make a conflict that can't be seen.** A recorded off-block at 10:15:30 and
   an airborne message for `1015` give `10:15`, `10:15` and `CONFLICT: airborne is before off-block`.
   `--show` doesn't print the seconds either.

The limits that README.md gives as intended behave as it says. An actual issued in 2072 beats a real
correction, and a flight that's 20 hours late is posted a day early, both with exit 0. A `deicing`
time is left after airborne, and a settled conflict is reported again if its fetch is refused.
