# Flight movement reconciler

This command is for an airport's operations analyst, who ends each shift by checking that every
flight's record has the right off-block, airborne, landed and on-block times. Those times come from
a *feed server* as messages, first as estimates and then as actuals, and some come late or twice.
The command merges them into one timeline for each flight, and corrects that flight's record on a
*movements server*. If a flight's times can't be trusted, it reports a conflict and posts nothing
for that flight. It's safe to stop it, or to run it again.

## Try it

You need Stet and Python 3, but neither server. `demo/reconcile` runs the real program against small
stand-ins for both, which have two flights. At the top of the checkout, build the program:

    stet build

Then reconcile the day:

```
$ demo/reconcile 2025-03-01
flight  off-block  airborne   landed     on-block   result
RG1     23:41      00:02+1    ~00:55+1   -          corrected, now revision 2
RG2     10:50      10:15      12:15      -          CONFLICT: off-block is over 10 minutes after its message was issued
2 flights: 1 merged (1 corrected, 0 unchanged), 1 conflicting
```

RG1's record has been corrected, and RG2 needs a look. Times are whole minutes in UTC. `~` marks an
estimate, `+1` the next day, and `*` a time that an analyst has entered.

The examples below carry on from this one. The demo keeps its records in tmp/demo-records.json, so
delete that file to start again.

## Running it on your own servers

Give the two servers' addresses, and the day of the flights:

    FEED_URL=https://feed.example MOVEMENTS_URL=https://movements.example tmp/main DATE

It takes the same options as `demo/reconcile`. It sends the movements server at most 5 requests a
second. For another limit, add something like `--requests 60 --per 1m`.

| Exit code | Meaning |
|-|-|
| 0 | Every flight is up to date. |
| 1 | There are conflicts or unreadable messages to look at. |
| 2 | An option or a setting is wrong, or an option is given twice, even with the same value. |
| 3 | The feed couldn't be read, or a flight is `FAILED` (its record wasn't changed) or `UNCONFIRMED` (it may have been). |

If its output can't be written, it stops with 101, or with 141 for a closed pipe.

## Settling a conflict

`--show` lists a flight's distinct messages and what its record has, and posts nothing. Each line
has the event, the time, when it was issued, and its source: `feed`, `feed, doubtful`, `record` or
`ruling: REASON`. It exits with 0, or with 3 if the feed or the record can't be read.

```
$ demo/reconcile 2025-03-01 --show RG2
off-block  ~10:00     2025-03-01T09:00:00Z  feed
off-block  10:50      2025-03-01T10:06:00Z  feed
airborne   10:15      2025-03-01T10:16:00Z  feed
landed     12:15      2025-03-01T12:16:00Z  feed
```

An off-block of 10:50 that was issued at 10:06 is mistyped, and the tower log says 10:05. `--settle`
enters that time as a *ruling*, which the movements server keeps, and reconciles that flight alone:

```
$ demo/reconcile 2025-03-01 --settle RG2 --off-block 10:05 --why "tower log"
flight  off-block  airborne   landed     on-block   result
RG2     *10:05     10:15      12:15      -          corrected, now revision 2
1 flight: 1 merged (1 corrected, 0 unchanged), 0 conflicting
```

From then on, in anyone's run, the ruling takes the place of all of the off-block messages, however
late they were issued. The flight's other events follow the feed as usual:

```
$ demo/reconcile 2025-03-01
flight  off-block  airborne   landed     on-block   result
RG1     23:41      00:02+1    ~00:55+1   -          unchanged at revision 2
RG2     *10:05     10:15      12:15      -          unchanged at revision 2
2 flights: 2 merged (0 corrected, 2 unchanged), 0 conflicting
```

- `--airborne`, `--landed` and `--on-block` may be given too, or instead. Times are in UTC, as the
  table writes them (`23:40`, `00:02+1`, `23:58-1`), and can't be in the future. The reason is one
  line that isn't blank.
- If the flight would still have a conflict, nothing is posted, not even the ruling. Rule on all the
  events that are wrong in one command.
- A ruling replaces whatever the record has for its event. It stays until an analyst rules on that
  event again, or withdraws it.
- `--show` and `--settle` work for a flight that the feed doesn't have, and report only the
  unreadable messages that name their flight.

## Withdrawing a ruling

Say that this ruling was meant for RG3:

```
$ demo/reconcile 2025-03-01 --settle RG2 --landed 11:40 --why "tower log"
flight  off-block  airborne   landed     on-block   result
RG2     *10:05     10:15      *11:40     -          corrected, now revision 3
1 flight: 1 merged (1 corrected, 0 unchanged), 0 conflicting
```

`--withdraw` takes it back, and reconciles that flight alone. Nothing of the ruling is left in the
record, and the event follows its messages again, whenever they were issued:

```
$ demo/reconcile 2025-03-01 --withdraw RG2 --event landed
flight  off-block  airborne   landed     on-block   result
RG2     *10:05     10:15      12:15      -          corrected, now revision 4
1 flight: 1 merged (1 corrected, 0 unchanged), 0 conflicting
```

- The event is `off-block`, `airborne`, `landed` or `on-block`. `--withdraw` can't be used with
  `--show`, `--settle`, a time or `--why`. It reports only its own flight's unreadable messages.
- If the event has no ruling, the flight is just reconciled, so it's safe to give the command twice.
- If the flight would then have a conflict, nothing is posted, and the ruling stays. So RG2's
  off-block ruling can't be withdrawn until the feed has corrected its 10:50.
- The same goes if the feed has only estimates for the event, or nothing, since an actual is never
  dropped or replaced by an estimate. The line then says
  `CONFLICT: landed has no actual in the feed to replace its ruling`. So a ruling on an event that
  never happened can't be taken back.

## When a colleague rules meanwhile

After a 409 or a lost reply, `--settle` and `--withdraw` fetch the record again. If one of the
command's events then has a ruling that's neither the one that the first fetch showed nor the one
being entered, nothing more is posted. Rulings are the same if their minute and reason are. The line
shows theirs, and says `CONFLICT: landed was ruled on by someone else meanwhile`. Giving the command
again goes ahead. Rulings on other events are kept, and don't stop it.

## Limits

**HHMM can't settle the day.** It's placed on its reference's date, or on the next day if it would
be more than twelve hours before the reference. It's *doubtful* if that puts it more than 6 hours
before the reference, or 18 hours or more after it, in whole minutes. If an event's best message is
doubtful, or ties with one that is, the flight is held back with
`CONFLICT: off-block may be on the wrong day`, even for an estimate. A better message clears that,
such as a later one with a full timestamp, which is never doubtful. So does a ruling. A time that
was really outside that range can still be posted on the wrong day: a flight that's 20 hours late
can look 4 hours early.

**An actual has to have happened.** Ten minutes are allowed for clocks that differ. Beyond that it's
`CONFLICT: off-block is over 10 minutes after its message was issued`, which is reported ahead of a
conflict in order.

**Actuals have to agree.** If two are out of order, the line says something like
`CONFLICT: airborne is before off-block`. If two for one event were issued at the same instant, and
are for different minutes, they're *disputed*: `CONFLICT: landed was also reported as 12:15`.

**No flight takes a day.** Actuals that are in order, but 24 hours or more apart in whole minutes,
are a conflict. Rulings count, and estimates don't. The line names the first actual, and the first
that's so far after it: `CONFLICT: airborne is 24 hours or more after off-block`. A lone actual, or
several that are all out by the same day, can't be caught this way.

**A busy movements server is waited for.** A fetch or a correction that gets a 429 is sent again,
after pauses, until it has had four tries and has been refused for two minutes. Every try counts
toward the limit. A Retry-After is obeyed for up to a day, and if it's over ten seconds, standard
error says so as the wait begins: `reconcile: the movements server asks for a wait of 20 s`. The
feed server gets four tries at most, and then the run ends with 3. With either server, only some
errors are tried again, which NOTES.md lists.

**A dead server is given up on** once three flights in a row have ended `FAILED` or `UNCONFIRMED`,
or as a conflict within the feed, with their last request getting no reply, or a 429, 502, 503 or
504. Any other result breaks the row. Conflicts within the feed are still reported after that, and
the other flights read `FAILED: not tried, since the server isn't answering`.

These other limits are intended too:
- The servers' APIs are the ones below, with no sign-in.
- The pacing allows a tenth of the period, up to a second, for delays on the way. A slower request
  can still lead to a 429.
- An actual that was issued later corrects an earlier one, and issue times are trusted. So one
  that's mistyped as 2072 wins over every real correction but a ruling, without a warning.
- A flight is merged without its unreadable messages, which standard error names. If one of them
  corrected an actual, the old actual is posted. A feed that isn't JSON in UTF-8 is refused whole.
- Nothing in a record but a ruling settles a conflict within the feed. So if the record can't be
  fetched, a conflict that was settled is reported again.
- A record's other events, such as `deicing`, are sent back as they came, and aren't printed or
  checked. So a correction can leave one out of order with the four.

## The servers

**`GET FEED_URL/days/DATE/messages`** returns all of the day's messages, in any order:

    {"messages": [{"flight": "RG1", "event": "airborne", "kind": "actual", "time": "0002",
                   "reference": "2027-03-01T23:30:00Z", "issued": "2027-03-02T00:03:00Z"}]}

- `flight` is letters, digits and hyphens, and names just one of the day's flights.
- `event` is `off_block`, `airborne`, `landed` or `on_block`, and `kind` is `estimate` or `actual`.
- `time` is an RFC 3339 timestamp, or HHMM from 0000 to 2359. HHMM needs a `reference`, which is
  normally the scheduled off-block time.
- `issued` is when the message was first sent, so a duplicate has the same one. An actual beats an
  estimate, and otherwise the message that was issued later wins.

**`GET MOVEMENTS_URL/days/DATE/flights/FLIGHT`** returns a record, with the events that it knows of:

    {"revision": 1, "times": {"airborne":
      {"kind": "estimate", "time": "2027-03-01T23:55:00Z", "issued": "2027-03-01T23:00:00Z"}}}

An actual there that has text in a field `ruling` is a ruling, and that text is its reason.

**`POST MOVEMENTS_URL/days/DATE/flights/FLIGHT/corrections`** takes
`{"supersedes": 1, "times": {…}}`, and replaces the record's times. It returns a 2xx with
`{"revision": 2}`, or a 409 if the record is no longer at that revision.

## What's proved

Stet's prover has checked these guarantees for every input. Here "the record" is the one that the
program last fetched.

1. **An actual is never lost.** No correction drops one of the record's actuals or replaces it with
   an estimate. Only an analyst, or an actual that was issued later, changes its time.
2. **A flight with a conflict isn't posted,** or counted as merged. So no correction has actuals
   that are out of order, 24 hours apart, or over ten minutes after they were issued. A conflict
   that's reported is a real one, though a ruling may have settled it if the record wasn't fetched.
3. **Late and repeated messages do no harm.** Neither their order nor their duplicates change a
   flight's timeline, and nothing is posted to a record that's already right.
4. **An HHMM time is read exactly,** and placed as "Limits" says. If it was really from 6 hours
   before its reference to under 18 hours after it, it's either placed on the right day or marked as
   doubtful. A doubtful message is never posted.
5. **No correction is made blind.** Each follows its own fetch of that flight, and names that
   revision, which is never one that's known to be out of date.
6. **A ruling stays until an analyst changes it.** No message replaces one or becomes one, and a
   command only changes or removes a ruling that its first fetch showed.
7. **A flight's result is true.** It's only `corrected` or `unchanged` if the server accepted its
   times or the record has them, including any ruling or withdrawal that you entered. It's only
   `FAILED` if none of its corrections can have been taken.

These are proved too:
- In a run over the day, every flight that has a readable message gets a result, and the exit code
  is the one in the table. No flight is left untried until three have gone unanswered.
- `--show` posts nothing, and `--settle` and `--withdraw` reconcile no other flight.
- A withdrawn ruling is replaced by its event's best message, which is always an actual.
- If a flight really took under 24 hours, in whole minutes, it's never posted with one actual right
  and another out by whole days.
- The movements server is only called through a client that has your limit, and every fetch from
  either server says `cache-control: no-cache`.

`stet prove --list-claims` prints the exact claims, along with some finer ones.

## What's only tested

The proofs start from the messages and records as they were read, and end at the decision to post or
print. These jobs around them are only tested:
- Reading and writing JSON is tested. That includes going through all of the feed's messages,
  handing them on, telling which of a record's reports are rulings, and getting a record's exact
  times and unknown parts into a correction.
- Reading the command line is tested, and so is turning its times into rulings.
- The requests' addresses and bodies are tested, and so is which replies count as a record, an
  acceptance, a 409 or no answer.
- Keeping to the limit is tested, even through errors and lost replies. So are trying again, the
  waits and their notices, and stopping just after three unanswered flights in a row.
- The printed lines and totals are tested, and so is passing the exit code back.

The tests use fake servers that cache, go stale, lose replies and limit requests.
`stet test --scripts` also runs this page's examples, and 5,000 flights, through the built program.

## What depends on the server

Only the movements server can know that a fetched revision is still the latest. Its 409 stops a
correction that's based on an old one, but **nothing checks a fetch that leads to no correction**.
So if a cache or a replica gives out an old revision, a flight can be reported as unchanged when
it's out of date, and `--withdraw` can exit 0 while the ruling is still on the server.

A refusal, which is nearly any 4xx, or a 503 or 507 with Retry-After, is taken to mean that nothing
was changed. Requests are counted as they're sent, so an uneven network can bunch them up at the
server, and the program then relies on its 429.
