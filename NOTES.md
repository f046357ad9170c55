# Notes

## Open questions
None.

## Rules that must always hold
1. An HHMM time becomes exactly that minute on the reference's date, or on the next day if it would
   be more than twelve hours before the reference.
2. An actual time is never replaced by an estimate, in a timeline or on the movements server. A
   correction never drops one, whatever its event is called.
3. A message that comes twice changes nothing, and one that comes late counts as if it were on time.
4. A flight whose actuals aren't in the order off-block, airborne, landed, on-block is reported as a
   conflict, and isn't posted.
5. A correction is only posted after a fetch of that flight's latest revision, and names that
   revision as the one that it supersedes.
6. The movements server is never asked faster than the limit that the analyst gives, however a call
   is retried.
7. A flight is only reported as corrected if the server has taken its times. It's only reported as
   failed, unchanged or a plain conflict if none of its corrections can have been taken.
8. An HHMM time that was really between 6 hours before its reference and just under 18 hours after
   it is never posted on the wrong day. Both are counted in whole minutes.
9. In a run over the day, every flight that has a readable message gets one line. One that wasn't
   tried is never counted as merged.
10. A ruling on the server is only changed or removed by an analyst's new ruling or withdrawal on
    that same event. No message can do it, in any run.
11. A ruling or a withdrawal is a correction like any other, so rules 2 and 4 to 7 hold for it.
12. `--show` changes nothing, and `--settle` and `--withdraw` change no other flight.
13. `--withdraw` only reports a flight as corrected or unchanged if the record as last fetched has no
    ruling on that event, or the server has taken a correction that removes it.
14. If a flight really took under 24 hours, in whole minutes, it's never posted with one actual
    right and another out by whole days.
15. No flight is posted with an actual, among its four, that's over ten minutes after it was issued.
16. A command only changes or removes a ruling that its first fetch showed.
17. Every command reads the feed as it now stands, even behind a cache, if that obeys `no-cache`.

## Other rules
- Of two estimates for an event that were issued at the same instant, the later time wins.
- Messages tie for best if they're of one kind and were issued at the same instant, whatever their
  times. So if either is doubtful, the flight is held back, even if the other is a full timestamp.
- Two actuals may be in the same minute. Estimates may be in any order, and only conflict if their
  day is doubtful.
- A flight with several conflicts is reported with its first doubtful event, or else with the first
  conflict that's found. Actuals that are 24 hours apart are looked for last.
- The server's record is merged like more messages, so a report there that's better than the feed's
  is kept, and can conflict with the feed's.
- What a record's `times` has under any other name, such as `deicing`, is sent back as it came, and
  isn't printed or checked for order. So are a report's other fields and its seconds, until it's
  replaced, which a message that was issued later does even if it's for the same minute.
- Nothing is posted if only the issue times or the seconds would change, unless that puts the
  record's actuals in order. A ruling with a new reason is posted.
- A flight that the movements server has no record of fails, since there's no revision to supersede.
- A message can't be read if it has an unknown event, one of its fields twice, or any time outside
  the years 0 to 9999 in UTC.
- After a correction is rejected as out of date, or its reply is lost, the flight is fetched and
  merged again, for up to five rounds. A fetch is ignored if its revision has been rejected, or is
  older than one that was already fetched.
- A 2xx that doesn't name a later revision than the one that it supersedes counts as a lost reply.
- If a reply was lost and a later fetch shows the right times, the flight counts as corrected, even
  though someone else may have posted them. If it shows a conflict, the flight counts as
  conflicting, and its line adds that an earlier correction may have been taken.
- A 429 from the movements server pauses all requests for as long as its Retry-After says, up to a
  day. A correction that got one is then sent again as it was, since a new fetch could use up the
  allowance every time.
- A long wait is announced for any Retry-After that's obeyed: one on a 429, a 503 or a 507, or on an
  error that a fetch tries again after. It's announced even if the run then has nothing more to ask.
  The feed server's waits aren't announced.
- After a 429 from the movements server, the call is sent again after pauses that grow from 1 to 8
  seconds, or after its Retry-After if that's longer. Once it has had four tries, and one that was
  sent two minutes or more after the first 429 gets another, the flight is given up on, with no more
  rounds.
- Each run paces only itself, so analysts who run it at the same time have to share out the limit.
- A timestamp's seconds are dropped from a message's time and reference. A time that's already in
  the record keeps them, and agrees with a message for the same minute. But they count for order: a
  recorded off-block at 10:05:30 conflicts with an airborne message for 10:05. They count toward
  the ten minutes too, so a recorded 10:16:30 that was issued at 10:06:00 is a conflict.
- A record's fetch gets four tries after a lost reply, a 500, 502, 503 or 504, or a 507 with
  Retry-After, or fewer once the server has been failing for a while. A 429 doesn't use one up. Any
  other status, such as a 408 or a 524, isn't tried again.
- The feed gets up to four tries after a lost reply, a 429, 502, 503 or 504, or a 507 with
  Retry-After. Any other error, even a 500, ends the run, and so does a Retry-After of some minutes.
- For the row of three, a connection that's refused or dropped is no reply, but a status whose body
  breaks off is a reply. A conflict with the server's record breaks the row.
- A `ruling` that's blank, isn't a string or is on an estimate doesn't make a ruling, and is sent
  back like any other field.
- A ruling goes back with the same instants and fields, but its timestamps are written in UTC, as
  any report's are.
- A ruling is checked like any actual in the record, so it can be out of order with another event,
  24 hours from one, or over ten minutes after it was issued.
- A ruling is issued at the second when the command starts. It keeps none of the fields of the
  report that it replaces. One that the record already has, with that minute and that reason, is
  left as it is, even if the command's other rulings are posted.
- A ruling's time has to be written just as the table would, so `9:05` and `09:05+0` are malformed.
  The current minute isn't in the future. Its reason is posted as it was typed.
- A ruling settles only its own event. A conflict that's left among the messages of the other events
  stands even if the record has better reports of them. It's printed with those messages' times and
  the rulings, and without the record's other reports.
- `--settle` and `--withdraw` say `FAILED` if they can't fetch the record, even if the feed has a
  conflict. So does any run whose fetch fails after an earlier one has shown that rulings settle the
  conflict.
- A ruling that someone else made meanwhile is reported ahead of any other conflict, and the first
  such event is named. The line has the times that a plain run would print, so it shows none of the
  command's rulings that the record lacks. A fetch that's ignored doesn't count for this.
- A ruling can't be withdrawn until the feed has an actual for its event, so one on an event that
  never happened can't be taken back.
- A withdrawal doesn't bring back the report that the ruling replaced.
- `--event` has to be written as the table's heading is, so `off_block` is refused.
- Unless someone else has ruled meanwhile, a withdrawal that's held back is printed with the times
  that it would have left, so its event has no star, though the ruling stays. Any other conflict is
  reported ahead of the lack of an actual.
- `--show` exits 3 for a flight that the server has no record of, and 0 in spite of unreadable
  messages. Messages that were issued at once go by their times. A character in a reason that isn't
  safe to print, such as a line break, is shown as U+FFFD.
