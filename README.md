# Flight movement reconciler

Reads a day's movement messages from a feed server, merges them into one timeline for each flight,
and posts corrections to a movements server. A flight whose actual times conflict, or that has a
time on a doubtful day, is reported, and isn't posted. It's safe to stop it, or to run it again.

    stet build
    FEED_URL=http://localhost:8001 MOVEMENTS_URL=http://localhost:8002 tmp/main 2027-03-01

```
flight  off-block  airborne   landed     on-block   result
RG1     23:41      00:02+1    ~00:55+1   -          corrected, now revision 2
RG2     23:50      23:45      -          -          CONFLICT: airborne is before off-block
2 flights: 1 merged (1 corrected, 0 unchanged), 1 conflicting
```

Times are whole minutes in UTC. `~` marks an estimate, `*` a ruling, and `+1` the next day. It sends
the movements server at most 5 requests a second. For another limit, add `--requests 60 --per 1m`.

| Exit code | Meaning |
|-|-|
| 0 | Every flight is up to date. |
| 1 | There are conflicts or unreadable messages to look at. |
| 2 | An option or a setting is wrong, or an option is given twice, even with the same value. |
| 3 | The feed couldn't be read, or a flight is `FAILED` (its record wasn't changed) or `UNCONFIRMED` (it may have been). |

If its output can't be written, it stops with 101, or with 141 for a closed pipe.

## Settling a conflict

A *ruling* is a time that an analyst enters and the movements server keeps. Say that a run reports
this:

```
$ tmp/main 2026-12-01
flight  off-block  airborne   landed     on-block   result
RG2     10:50      10:15      -          -          CONFLICT: off-block is over 10 minutes after its message was issued
1 flight: 0 merged (0 corrected, 0 unchanged), 1 conflicting
```

`--show` lists the flight's distinct messages and what its record has, and posts nothing. Each line
has the event, the time, when it was issued, and its source: `feed`, `feed, doubtful`, `record` or
`ruling: REASON`. It exits with 0, or with 3 if the feed or the record can't be read.

```
$ tmp/main 2026-12-01 --show RG2
off-block  ~10:00     2026-12-01T09:00:00Z  feed
off-block  10:50      2026-12-01T10:06:00Z  feed
airborne   10:15      2026-12-01T10:16:00Z  feed
```

An off-block of 10:50 that was issued at 10:06 is mistyped, and the tower log says 10:05. `--settle`
rules on that, and reconciles that flight alone:

```
$ tmp/main 2026-12-01 --settle RG2 --off-block 10:05 --why "tower log"
flight  off-block  airborne   landed     on-block   result
RG2     *10:05     10:15      -          -          corrected, now revision 2
1 flight: 1 merged (1 corrected, 0 unchanged), 0 conflicting
```

From then on, in anyone's run, the ruling takes the place of all of the off-block messages, however
late they were issued. The flight's other times go through again:

```
$ tmp/main 2026-12-01
flight  off-block  airborne   landed     on-block   result
RG2     *10:05     10:15      12:15      -          corrected, now revision 3
1 flight: 1 merged (1 corrected, 0 unchanged), 0 conflicting
```

- `--airborne`, `--landed` and `--on-block` may be given too, or instead. Times are in UTC, as the
  table writes them (`23:40`, `00:02+1`, `23:58-1`), and can't be in the future. The reason is one
  line that isn't blank.
- If the flight would still have a conflict, nothing is posted, not even the ruling. Rule on all the
  events that are wrong in one command.
- A ruling replaces whatever the record has for its event. It stays until an analyst rules on that
  event again, or withdraws it.
- Both options work for a flight that the feed doesn't have, and report only the unreadable messages
  that name their flight.

## Withdrawing a ruling

Say that this ruling was meant for RG3:

```
$ tmp/main 2026-12-01 --settle RG2 --landed 11:40 --why "tower log"
flight  off-block  airborne   landed     on-block   result
RG2     *10:05     10:15      *11:40     -          corrected, now revision 4
1 flight: 1 merged (1 corrected, 0 unchanged), 0 conflicting
```

`--withdraw` takes it back, and reconciles that flight alone. Nothing of the ruling is left in the
record, and the event follows its messages again, whenever they were issued:

```
$ tmp/main 2026-12-01 --withdraw RG2 --event landed
flight  off-block  airborne   landed     on-block   result
RG2     *10:05     10:15      12:15      -          corrected, now revision 5
1 flight: 1 merged (1 corrected, 0 unchanged), 0 conflicting
```

- The event is `off-block`, `airborne`, `landed` or `on-block`. `--withdraw` can't be used with
  `--show`, `--settle`, a time or `--why`. It reports only its own flight's unreadable messages.
- If the event has no ruling, the flight is just reconciled, so it's safe to give the command twice.
- If the flight would then have a conflict, nothing is posted, and the ruling stays. So RG2's
  off-block ruling can't be withdrawn until the feed has corrected its 10:50.
- The same goes if the feed has only estimates for the event, or nothing, since an actual is never
  dropped or replaced by an estimate:
  `CONFLICT: landed has no actual in the feed to replace its ruling`.

## When a colleague rules meanwhile

After a 409 or a lost reply, `--settle` and `--withdraw` fetch the record again. If one of the
command's events then has a ruling that's neither the one that the first fetch showed nor the one
being entered, nothing more is posted. Rulings are the same if their minute and reason are. The line
shows theirs, and says `CONFLICT: landed was ruled on by someone else meanwhile`. Giving the command
again goes ahead. Rulings on other events are kept, and don't stop it.

## Limits

**HHMM can't settle the day.** It's placed on its reference's date, or on the next day if it would
be more than twelve hours before the reference. It's *doubtful* if that puts it more than 6 hours
before the reference, or 18 hours or more after it, in whole minutes. If an event's best message is
doubtful, or ties with one that is, the flight is held back with
`CONFLICT: off-block may be on the wrong day`, even for an estimate. A better message clears that,
such as a later one with a full timestamp, which is never doubtful. So does a ruling. A time that
was really outside that range can still be posted on the wrong day: a flight that's 20 hours late
can look 4 hours early.

**An actual has to have happened.** Ten minutes are allowed for clocks that differ. Beyond that it's
`CONFLICT: off-block is over 10 minutes after its message was issued`, which is reported ahead of a
conflict in order.

**No flight takes a day.** Actuals that are in order, but 24 hours or more apart in whole minutes,
are a conflict. Rulings count, and estimates don't. The line names the first actual, and the first
that's so far after it: `CONFLICT: airborne is 24 hours or more after off-block`. A lone actual, or
several that are all out by the same day, can't be caught this way.

**A busy movements server is waited for.** A fetch or a correction that gets a 429 is sent again,
after pauses, until it has had four tries and has been refused for two minutes. Every try counts
toward the limit. A Retry-After is obeyed for up to a day, and if it's over ten seconds, standard
error says so as the wait begins: `reconcile: the movements server asks for a wait of 20 s`. The
feed server gets four tries at most, and then the run ends with 3. With either server, only some
errors are tried again, which NOTES.md lists.

**A dead server is given up on** once three flights in a row have ended `FAILED` or `UNCONFIRMED`,
or as a conflict within the feed, with their last request getting no reply, or a 429, 502, 503 or
504. Any other result breaks the row. Conflicts within the feed are still reported after that, and
the other flights read `FAILED: not tried, since the server isn't answering`.

These are as they're meant to be, too:
- The servers' APIs are the ones below, with no sign-in.
- The pacing allows a tenth of the period, up to a second, for delays on the way. A slower request
  can still lead to a 429.
- An actual that was issued later corrects an earlier one, and issue times are trusted. So one
  that's mistyped as 2072 wins over every real correction but a ruling, without a warning.
- A flight is merged without its unreadable messages, which standard error names. If one of them
  corrected an actual, the old actual is posted. A feed that isn't JSON in UTF-8 is refused whole.
- Nothing in a record but a ruling settles a conflict within the feed. So if the record can't be
  fetched, a conflict that was settled is reported again.
- A record's other events, such as `deicing`, are kept and not checked, so a correction can leave
  one out of order with the four.

## The servers

**`GET FEED_URL/days/DATE/messages`** returns all of the day's messages, in any order:

    {"messages": [{"flight": "RG1", "event": "airborne", "kind": "actual", "time": "0002",
                   "reference": "2027-03-01T23:30:00Z", "issued": "2027-03-02T00:03:00Z"}]}

- `flight` is letters, digits and hyphens, and names just one of the day's flights.
- `event` is `off_block`, `airborne`, `landed` or `on_block`, and `kind` is `estimate` or `actual`.
- `time` is an RFC 3339 timestamp, or HHMM from 0000 to 2359. HHMM needs a `reference`, which is
  normally the scheduled off-block time.
- `issued` is when the message was first sent, so a duplicate has the same one. An actual beats an
  estimate, and otherwise the message that was issued later wins.

**`GET MOVEMENTS_URL/days/DATE/flights/FLIGHT`** returns a record, with the events that it knows of:

    {"revision": 1, "times": {"airborne":
      {"kind": "estimate", "time": "2027-03-01T23:55:00Z", "issued": "2027-03-01T23:00:00Z"}}}

An actual there that has text in a field `ruling` is a ruling, and that text is its reason.

**`POST MOVEMENTS_URL/days/DATE/flights/FLIGHT/corrections`** takes
`{"supersedes": 1, "times": {…}}`, and replaces the record's times. It returns a 2xx with
`{"revision": 2}`, or a 409 if the record is no longer at that revision.

## What's proved

Here "the record" is the one that was last fetched, which may not be the server's latest. See
[where the proofs stop](#where-the-proofs-stop).

**Times**
- Just the texts 0000 to 2359 are read as HHMM. Each becomes exactly that minute on the reference's
  date in UTC, or on the next day if it would be more than twelve hours before the reference.
- A message gets that minute, or the one that its timestamp falls in, and is filed under its own
  flight. If it has neither, it's left out as unreadable.
- An HHMM message is doubtful just if it's placed more than 6 hours before its reference, or 18
  hours or more after it. If its true time was within that range, it's either placed on the right
  day and trusted, or on the wrong day and doubtful.

**Merging and conflicts**
- A merge picks each event's best report, and never replaces an actual with an estimate. Its result
  doesn't depend on the messages' order or on duplicates.
- An event's messages are ignored while it has a ruling.
- A flight isn't posted, or counted as corrected or unchanged, if its best actuals are out of order,
  24 hours or more apart, disputed (two times issued at once), or over ten minutes after they were
  issued. That goes for the messages alone, and for the messages merged with the record and the
  rulings.
- If a flight really took under 24 hours, in whole minutes, it's never posted with one actual right
  and another out by whole days.
- Each time that's posted is from the record, a new ruling, or a message that isn't doubtful.
- In a run over the day, a flight with no ruling is always reported as a conflict if its messages
  have one. If an event's best message is doubtful, the first such event is the one that's named.
- A conflict that's reported is a real one, with the right events and time. If the record wasn't
  fetched, a ruling in it may already have settled that conflict.

**Corrections**
- Each follows its own fetch of that flight, and names that fetch's revision. That's never a
  revision that has been rejected, or is older than another that was fetched.
- Each has the record's times, with the analyst's new rulings or withdrawal applied, and then the
  messages merged in. Events under other names are kept as they were read.
- None has actuals out of order, drops one of the record's actuals or replaces it with an estimate.
  An actual's time is only changed by a new ruling, a withdrawal, or an actual that was issued later.
- None is posted if the record is already right, including its rulings and their reasons.

**Rulings**
- A correction sends back each of the record's rulings as it was read, unless the analyst has just
  ruled on that event, or is withdrawing its ruling. No message becomes a ruling.
- A correction only changes or removes a ruling if the command's first fetch showed one on that
  event with the same minute and reason. If a line says that someone else ruled meanwhile, the
  record has a ruling on one of the command's events that's neither that one nor the one being
  entered.
- A new ruling is posted with its minute and reason. A withdrawn one is replaced by just what its
  event's best message says, and that's always an actual.
- With `--settle`, a flight only counts as corrected or unchanged if the new rulings are in the
  record, or in a correction that the server accepted. With `--withdraw`, it only does if that
  record or correction has no ruling on the event.
- A withdrawal is only held back for lack of an actual if the event has a ruling, and none of its
  readable messages is an actual.
- `--show` posts nothing, and `--settle` and `--withdraw` reconcile no other flight. Only `--settle`
  makes a ruling, and only `--withdraw` withdraws one.

**Results**
- A flight only counts as corrected or unchanged if the server accepted its times, or the record
  already has them. A reply only counts as accepting them if it names a later revision.
- `FAILED` and unchanged mean that every try at a correction, if there was one, was either not sent
  or answered with a refusal. `UNCONFIRMED` means that one had no clear answer. If a conflict turns
  up after such a try, its line says that an earlier correction may have been taken.
- A flight that's tried is only given up on if a fetch failed or a correction wasn't accepted.
- No flight is left untried until three have gone unanswered. One that isn't tried makes no request,
  and only those that were corrected or unchanged are counted as merged.
- In a run over the day, every flight that has a readable message gets a result. One that has only
  unreadable messages gets none. With `--settle` or `--withdraw`, the named flight gets a result.
- Those runs' exit code is the one in the table. If the feed hasn't been read, it's 2 or 3.
- The movements server is only called through a client that has the analyst's limit.
- Each fetch, of the feed or of a record, says `cache-control: no-cache`.

### Where the proofs stop

These are only tested:
- reading and writing JSON, which includes going through all of the feed's messages, and getting
  a record's exact times and its unknown parts into a correction's body
- that the messages which were read from the feed are the ones handed on to be reconciled
- which of a record's reports count as rulings, and turning the options into rulings, which includes
  refusing a time that's malformed or in the future
- the requests' addresses and bodies, and which replies count as a record, an acceptance or a 409
- that it tries again after some failures, how long it waits, and that it announces a long wait
- which requests count as unanswered, and that it stops asking just after three such flights in a
  row
- that the client keeps to its limit, even through errors, 409s, 429s and lost replies
- the printed lines and totals, including those of `--show`, reading the command line, and that
  `main` returns the exit code

The tests use fake servers that cache, go stale, lose replies and limit requests, and one runs 5,000
flights through the built program.

The rest depends on the server. Only it can know that a fetched revision is still the latest. Its 409
stops a correction that's based on an old one, but **nothing checks a fetch that leads to no
correction**. So if a cache or a replica gives out an old revision, a flight can be reported as
unchanged when it's out of date, and `--withdraw` can exit 0 while the ruling is still on the server.

A refusal, which is nearly any 4xx, or a 503 or 507 with Retry-After, is taken to mean that nothing
was changed. Requests are counted as they're sent, so an uneven network can bunch them up at the
server, and the program then relies on its 429.
