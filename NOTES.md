# Notes

## Open questions
None.

## Rules that must always hold
A ruling or a withdrawal is a correction like any other, so these hold for every command.

**Times**

1. An HHMM time becomes exactly that minute on the reference's date, or on the next day if it would
   be more than twelve hours before the reference.
2. An HHMM time that was really between 6 hours before its reference and just under 18 hours after
   it is never posted on the wrong day. Both are counted in whole minutes.
3. If a flight really took under 24 hours, in whole minutes, it's never posted with one actual
   right and another out by whole days.
4. No flight is posted with an actual, among its four, that's over ten minutes after it was issued.
5. A flight whose actuals aren't in the order off-block, airborne, landed, on-block is reported as a
   conflict, and isn't posted.

**Merging**

6. An actual time is never replaced by an estimate, in a timeline or on the movements server. A
   correction never drops one, whatever its event is called.
7. A message that comes twice changes nothing, and one that comes late counts as if it were on time.
8. A ruling on the server is only changed or removed by an analyst's new ruling or withdrawal on
   that same event, and only if that command's first fetch showed it. No message can do it.

**Requests**

9. A correction is only posted after a fetch of that flight's latest revision, and names that
   revision as the one that it supersedes.
10. The movements server is never asked faster than the limit that the analyst gives, however a call
    is retried.
11. Every command reads the feed as it now stands, even behind a cache, if that obeys `no-cache`.
12. `--show` changes nothing, and `--settle` and `--withdraw` change no other flight.

**Results**

13. A flight is only reported as corrected if the server has taken its times. It's only reported as
    failed, unchanged or a plain conflict if none of its corrections can have been taken.
14. `--withdraw` only reports a flight as corrected or unchanged if the record as last fetched has
    no ruling on that event, or the server has taken a correction that removes it.
15. In a run over the day, every flight that has a readable message gets one line. One that wasn't
    tried is never counted as merged.

## Other rules

**Messages and records**
- A message can't be read if it has an unknown event, one of its fields twice, or any time outside
  the years 0 to 9999 in UTC.
- Messages tie for best if they're of one kind and were issued at the same instant. The later time
  is the one that's used or printed. But if either is doubtful the flight is held back, even if the
  other is a full timestamp, and tied actuals for different minutes are a conflict.
- The record is merged like more messages, so a report there that's better than the feed's is kept,
  and can conflict with the feed's. A flight that has no record fails.
- A report goes back with the same instants, written in UTC, and with its other fields, until it's
  replaced. A message that was issued later replaces it even if it's for the same minute.
- Nothing is posted if only the issue times or the seconds would change, unless that puts the
  record's actuals in order. A ruling with a new reason is posted.
- Seconds are dropped from a message's time and reference. A time in the record keeps them, and
  agrees with a message for the same minute. But they count for order and for the ten minutes. So a
  recorded off-block at 10:05:30 conflicts with an airborne message for 10:05, and a recorded
  10:16:30 can't have been issued at 10:06:00.

**Conflicts**
- Two actuals may be in the same minute, and estimates may be in any order.
- A line names one conflict. A ruling that someone else made meanwhile comes first, then a conflict
  within the feed, then one with the record, and last a withdrawal's lack of an actual. Within the
  feed or with the record, the order is a doubtful day, the ten minutes, actuals out of order, a
  disputed actual, and the 24 hours. Of several doubtful or newly ruled events, the first is named.
  If the feed's only conflict is the 24 hours, the rulings are put in before one is chosen.
- A conflict within the feed is printed with the messages' times and the rulings, and without the
  record's other reports. A withdrawal that's held back is printed with the times that it would
  have left, so its event has no star, though the ruling stays. But if someone else has ruled
  meanwhile, the line has the times that a plain run would print.
- A failed fetch is reported as a failure, and not as the feed's conflict, with `--settle` or
  `--withdraw`, or after an earlier fetch has shown that rulings settle that conflict.

**Rulings and `--show`**
- A `ruling` that's blank, isn't a string or is on an estimate doesn't make a ruling, and is sent
  back like any other field.
- A ruling's time has to be written just as the table would, so `9:05` and `09:05+0` are malformed.
  The current minute isn't in the future. Its reason is posted as it was typed.
- A ruling is issued at the second when the command starts. One that the record already has, with
  that minute and that reason, is left as it is, even if the command's other rulings are posted.
- Nothing is kept of the report that a ruling replaces, so a withdrawal doesn't bring it back.
- `--show` exits 3 for a flight that the server has no record of, and 0 in spite of unreadable
  messages. Messages that were issued at once go by their times. A character in a reason that isn't
  safe to print, such as a line break, is shown as U+FFFD.

**Trying again**
- After a correction is rejected as out of date, or its reply is lost, the flight is fetched and
  merged again, for up to five rounds. A fetch is ignored, along with any ruling in it, if its
  revision has been rejected, or is older than one that was already fetched.
- A 2xx that doesn't name a later revision than the one that it supersedes counts as a lost reply.
- If a reply was lost and a later fetch shows the right times, the flight counts as corrected, even
  though someone else may have posted them. If it shows a conflict, the flight counts as
  conflicting, and its line adds that an earlier correction may have been taken.
- A record's fetch gets four tries after a lost reply, a 500, 502, 503 or 504, or a 507 with
  Retry-After, or fewer once the server has been failing for a while. A 429 doesn't use one up. Any
  other status, such as a 408 or a 524, isn't tried again.
- The feed gets up to four tries after a lost reply, a 429, 502, 503 or 504, or a 507 with
  Retry-After. Any other error, even a 500, ends the run, and so does a Retry-After of some minutes.
- After a 429 from the movements server, the same call is sent again with no new fetch, which could
  use up the allowance every time. The pauses grow from 1 to 8 seconds, and a longer Retry-After
  holds back all requests. Once the call has had four tries, and one that was sent two minutes or
  more after the first 429 gets another, the flight is given up on, with no more rounds.
- The movements server's long wait is announced for any Retry-After that's obeyed: one on a 429, a
  503 or a 507, or on an error that a fetch tries again after. It's announced even if the run then
  has nothing more to ask.
- Each run paces only itself, so analysts who run it at the same time have to share out the limit.
- For the three flights in a row that show a dead server, a connection that's refused or dropped is
  no reply, but a status whose body breaks off is a reply.
