# holds

Simulates a legal department's contracts as they move from working to archive to offsite storage,
while preservation holds race disposal orders over an unreliable network. It prints a register of
where each document is, why it's kept, and any hold that came too late. A [matter](#matters) holds
many families at once, and the register sums up what it has secured and what was lost.

## Running it

    stet build
    tmp/main examples/department.plan

```text
Register on 2027-01-07

DOCUMENT       LOCATION  STATUS
acme           offsite   kept for retention of acme-prices through 2030-06-15
  acme-prices  archive   kept for retention through 2030-06-15
birch          offsite   kept for hold lee-v-birch
  birch-term   offsite   kept for hold lee-v-birch
cedar          none      no stored copy, not certified: purging stopped for late hold cedar-claim
dune           none      no stored copy, not certified: no report from offsite

HOLD         FAMILY  PLACED      OUTCOME
tax-audit    birch   2021-05-12  acknowledged on 2021-06-01, released on 2025-01-31
lee-v-birch  birch   2024-11-04  acknowledged on 2024-11-09
cedar-claim  cedar   2024-10-02  TOO LATE: destruction began on 2024-10-06
```

    tmp/main examples/department.plan --seed 9            # here the cedar hold wins its race
    tmp/main examples/department.plan --until 2024-10-10  # the same run, partway through
    tmp/main examples/department.plan --trace             # every message, family by family

With no file, it reads standard input. It exits with 1 for a mistake in the plan, 2 for a wrong
option, an unknown matter or an unreadable file, and 3 if output couldn't be written. If a pipe's
reader stops early, as `head` does, it ends quietly with 141. A late hold or a lost document is a
result, and exits with 0.

## The plan

A plan has one statement on each line, as in [the example](examples/department.plan). A NAME is one
word, a DATE looks like `2027-01-31`, and a PERIOD is `7 years`, `18 months` or `30 days`. A word that
begins with `#` starts a comment. Right after the name on a `party` or `covers` line, that word has to
be just `#`, so `party Store #12` is refused. `Store#12` is a name.

| Line | Meaning |
|-|-|
| `until DATE` | The date of the register. Required. |
| `archive after PERIOD` | The age at which a document moves to the archive. Required before any contract. |
| `offsite after PERIOD` | The age at which it moves offsite. Required before any contract. No document's offsite date may come before its archive date. |
| `contract NAME signed DATE keep PERIOD` | Begins a family. `keep through DATE` works too. |
| `amendment NAME signed DATE keep PERIOD` | Adds to the family above, with its own retention period. |
| `hold NAME placed DATE` | Holds the family above. It may end with `released DATE`. |
| `party NAME` | Names a counterparty of the family above, which may have several. |
| `matter NAME placed DATE` | Begins a matter, and ends the family above. It may end with `released DATE`. |
| `covers contract NAME` | Adds a family to the matter above, which a `contract` line ends. It may end with `from DATE`. |
| `covers party NAME` | The same, for every family with that party. |
| `lose N%` | The share of messages that are lost. 0% by default. |
| `duplicate N%` | The share of the others that arrive twice. 0% by default. |
| `delay N to N days` | How long a message takes. 1 day by default. |
| `retry after N days` | When the office repeats an unanswered request. 7 days by default. |
| `certify after N days` | When the office [stops waiting](#certifying-without-the-last-reports) for reports of destruction. Never, by default. |
| `outage REPOSITORY from DATE through DATE` | `working`, `archive` or `offsite` misses whatever arrives. |

### Parties' names

A party has to be typed the same way throughout the plan, or a family could escape a matter that
covers it. So a `party` line is refused if its name is a *look-alike* of an earlier one's, in any
family. Look-alikes differ, but only in any of these:

- case, by Unicode's default rules, as with `Acme` and `acme`, or `Straße` and `STRASSE`
- whether an accent is typed as one character or two
- invisible characters (Unicode's default ignorable ones), anywhere
- once those are set aside, spaces of any kind at either end, such as a pasted no-break space

Names are otherwise compared exactly, so `Müller` and `Muller` are two parties. **Misspellings, and
similar letters from other alphabets, aren't caught.**

## Matters

A matter places one hold, with its own name, on each family that it covers, anywhere in the plan.
The hold is placed on the earliest date among the `covers` lines that reach that family. Without
`from`, that's the matter's date. The matter's release releases them all. The run is exactly as if
those holds were typed at each family's end, in the matters' order.

The register ends with a row for each matter that's placed so far, in the plan's order. For
[this plan](examples/matters.plan), that's:

```text
MATTER  FAMILIES  SECURED  UNSECURED  LOST  GONE  RELEASED  STATUS
lee     4         2        2          1     1     0         NOT SECURE
```

FAMILIES counts the holds that are placed so far, and the next five count findings. STATUS is the
first that fits: `released on DATE`; `NOT SECURE` if any document is unsecured or lost; `secure` if
any is secured; `nothing held`.

`--matter NAME` prints the findings of the same run, in place of the register. With it, `--trace`
shows only the families that FAMILIES counts.

    tmp/main examples/matters.plan --matter lee

```text
Matter lee on 2022-06-01

DOCUMENT       LOCATION  HELD FROM   FINDING
acme           archive   2022-03-05  secured on 2022-03-11
  acme-prices  working   2022-03-05  secured on 2022-03-11
birch          none      2022-03-05  LOST on 2022-03-05, under the hold
  birch-term   working   2022-03-05  UNSECURED: hold too late
cedar          none      2022-03-05  gone on 2022-03-04, before the hold
dune           working   2022-05-30  UNSECURED: hold not yet acknowledged
```

Each signed document in those families has one finding:

| Stored copy | When | Finding |
|-|-|-|
| yes | the hold is released | `released` |
| yes | it stands, acknowledged on DATE | `secured on DATE` |
| yes | it stands, unanswered | `UNSECURED: hold not yet acknowledged` |
| yes | it stands, too late | `UNSECURED: hold too late` |
| no | DATE is before its placing | `gone on DATE, before the hold` |
| no | it stood on DATE | `LOST on DATE, under the hold` |
| no | otherwise | `gone on DATE, after release` |

The hold's answer is the one in the holds table. With no copy, DATE is the last day on which a
stored copy of that document was erased, for any reason. If a copy in transit arrives afterwards, the
finding changes.

## The rules that the nodes follow

There are four nodes: a records office (src/office.stet) and three repositories
(src/repository.stet). They share a calendar, and otherwise know only what messages tell them.

- **Moving.** A repository sends a copy onward, and erases its own when the receipt comes. It
  remembers that the document has passed through, so a late duplicate isn't stored again.
- **Chasing.** The office sends holds and disposal orders to where it last heard the contract was.
  A repository that has sent the contract on forwards them. Only the one in charge of the contract
  acknowledges a hold or begins a disposal, and the holds it has acknowledged travel with the contract.
- **Racing.** The office orders a disposal when every retention period has ended and every hold is
  answered and released. It can't recall the order, but a later hold that gets there first outranks it.
- **Pausing.** Once the office has ever sent a family's disposal order, it neither sends nor repeats an
  order to move an amendment while a hold stands that it has no answer to. On the first day that no
  such hold stands, it orders the moves that are due, unless it has heard of destruction. The
  contract's own moves go on, since a hold can't be answered while it's between repositories.
- **Destroying.** A repository erases its copies of the family and keeps a tombstone, which refuses
  any transfer. The office has the others do the same, and certifies when all three have reported,
  or when it [stops waiting](#certifying-without-the-last-reports).
- **Stopping.** A hold *stands* from the day that it's placed until it's released, so not on its
  release day. While any stands, however late, the office sends no order to purge. What's left stays
  where it is, and the office orders the purge on the first day that no hold stands.

**A late hold is no promise that anything survives.** Messages that were already sent can't be
recalled, and are obeyed. If all three repositories report destruction, or the office stops waiting
for the rest, it certifies the disposal, even while a hold stands.

The register says "destroyed" only of a certified disposal. From the start of destruction until the
certificate, a document's status is one of these:

| Stored copy | A hold stands | Status |
|-|-|-|
| yes | yes | `kept for late hold lee; late hold tax` |
| no | yes | `no stored copy, not certified: purging stopped for late hold lee` |
| yes | no | `awaiting destruction, which began on DATE` |
| no | no | `no stored copy, not certified: no report from working, offsite` |

## Certifying without the last reports

With `certify after N days`, a wait begins on the day that the office first hears that a family is
destroyed anywhere. Holds neither pause it nor restart it. N days later, once that day's messages have
arrived, the office certifies without the repositories that are still silent, and sends nothing more
for that family. A later report changes neither the date nor the names.

    destroyed, certified on 2022-04-03 without a report from archive, offsite

**A disposal stays open past the wait while a silent repository may have a copy,** since a certificate
says that every copy is gone. A repository may have one if the office last heard that a document was
there, or has ordered one moved there and hasn't heard that it left. The orders to purge and the
statuses then go on as usual, and the office certifies on the first day that no such repository is
silent. The office goes by what it has ordered and heard, so it may wait for a repository that in fact
has no copy.

## Limits

- While a contract is in, or is moving to, a repository that's down, no hold on it is acknowledged and
  its disposal can't begin, even with `certify after`.
- Memory grows with the register. 10,000 documents under 1,000 matters took 1 GB to print 109 MB.

## What's proved, and what's tested

The proofs cover any number of documents and holds. They take it that nodes keep what they've stored
and agree on the date, and that memory doesn't run out. They start from the plan as it was read, and
end before anything is put into words.

**The nodes do no harm** (src/cluster.stet), however messages are lost, repeated, delayed or reordered:

- From the moment that a repository acknowledges a hold until it's released, every document in the
  family has a copy.
- Every document also has a copy until the last of its family's retention periods has ended.
- Once a disposal is certified, no repository has a copy, then or later, even one that hasn't reported.
- No certificate lacks a report unless the whole `certify after` wait has passed since the office first
  heard of destruction.
- A certificate names exactly the repositories that hadn't reported when it was written, and its date
  and names never change. From then on the office writes no requests. That it's written after all of
  that day's reports have arrived is only tested.
- When the office checks on a disposal whose wait has passed, it certifies unless a silent repository
  may have a copy. That it checks on the right days, so that the certificate isn't late, is only tested.
- Until destruction begins, no document is lost, or moves before it's old enough. Its only copies are
  where the office last heard it was and, if it's due to move, in the next repository.
- The office calls a hold too late only if destruction has begun and no repository acknowledged it.
  It never takes back an answer or a certificate.
- A hold can only lose to a disposal that was ordered before it was placed.
- While any hold stands, however late, the office writes no disposal order and no order to purge.
- Once it has written a disposal order, it writes no order to move an amendment while a hold stands
  unanswered. Until it hears of destruction, its requests include every other move that's due. A move
  that was ordered before the hold can still take an amendment to its destruction.
- Once destruction has begun, its date never changes and no more holds are acknowledged.
- The start of destruction and each erasure of a stored copy are dated on the day that they
  happened, and an acknowledgment or a certificate on the day that the office recorded it.

**The nodes finish their work** (src/healing.stet). Start from any state that they can reach, and let
five rounds of the office's requests get through, each request with all the messages that it leads
to, while any old messages turn up in between. Then every hold is answered. If a retention period or
an acknowledged hold still keeps the family, each document has one copy, in the repository for its
age. Otherwise the disposal is certified, unless a late hold stands. So once no hold stands, a
disposal that has begun is certified. That proof takes the requests one after another, with the date
and the holds standing still. That the simulated network and the retry timers bring the same end
about is only tested.

**A run follows the plan** (src/simulation.stet):

- Whenever the office sends requests, and on the register's date, it has the plan's dates and exactly
  the holds that the plan has placed and released by then. It uses the plan's `certify after`.
- On the register's date, every document in a family has a copy if an acknowledged hold on it still
  stands in the plan, or any of its retention periods is still running.
- The office neither sends nor repeats an order to destroy a family on a day when one of the plan's
  holds on it stands.
- After a disposal order, it neither sends nor repeats an order to move an amendment on a day when one
  of those holds stands unanswered. That the moves resume on the first day they may is only tested.

**The register's findings are true** (src/findings.stet):

- A document that's shown as kept has a copy, and at least one reason. Each reason is true of the
  hold or the member that it names. Until destruction begins, the reasons include every hold that's
  unanswered or unreleased, the document's own period while it runs, and the family's longest while
  it runs.
- From the start of destruction until the certificate, its status is the one in
  [the table of statuses](#the-rules-that-the-nodes-follow). The late holds that it names are exactly
  those that stand, in order, and none of them is acknowledged.
- It's shown as awaiting the disposal order only if every period has ended and every hold so far is
  acknowledged and released, and as destroyed only if its disposal is certified and it has no copy.
  The date and the missing reports are then the certificate's.
- A hold is shown as acknowledged exactly when the office has its acknowledgment. Otherwise it's shown
  as too late exactly when destruction has begun, and then no repository has acknowledged it or ever will.

**A matter holds what it covers** (src/matters.stet). In a plan that's accepted, each family has one
hold from each matter that covers it, and none from any other. That hold has the matter's name and
release, and the earliest date of the `covers` lines that reach the family. A line reaches a family
only if the name is exactly the same, so `covers party Acme` misses `party Acne`. The order of holds
that are placed on one day is only tested.

**No party is typed in two ways** (src/plan.stet). In a plan that's accepted, two parties whose names
have the same appearance have exactly the same name. Working out that appearance (src/parties.stet),
so that just the [look-alikes](#parties-names) share one, is only tested. So is accepting other names.

**A matter's findings are true** (src/preservation.stet):

- Under a hold, each signed document has one finding, the one in [the table of findings](#matters). So
  it's called lost exactly when it has no copy, and its last was erased while the hold stood.
- A document is called secured only under an acknowledged hold that stands, so by the rules above it
  keeps a copy until the matter is released.
- A family adds to a matter's row only if the matter's hold on it has been placed. It then adds one to
  FAMILIES, and each signed document once, in the column for its finding. That every family is added
  once, and with the findings of the right hold, is only tested.
- A matter is called released exactly when it is, and never `secure` or `nothing held` while it counts
  an unsecured or a lost document. The rest of its status is only tested.

**Checked as it runs:** that the network delivers only messages that were really sent, that the date
never goes back, and that a hold is placed before it's released. A failure would stop the program.
That the command always ends, and never stops that way, is only tested.

**Only tested,** besides those: reading the plan, working out its dates and refusing its mistakes;
that the office sends and repeats each request on the right day; the network's rates and outages;
wording the findings and putting each in the right row; the LOCATION column; choosing the families for
`--matter`; the trace; and the command line.

Random plans (src/samples.tests) go through the whole command, and a plain model (src/auditor.tests)
uses the plan and the trace to check every row of the register, and that each request goes out when
it's due and is repeated until it's answered. With `certify after`, it also checks the certificate's
date and the order of its names. Random plans with matters (src/dockets.tests) have to give the same
run as their holds typed out, and the model checks each matter's row, report and trace.

test/growth.sh times a plan with 150,000 each of contracts, amendments, holds and outages, on a few
dates, and one with 300,000 late holds on different dates. Until it hears of destruction, the office
looks over a whole family on each day that something happens to it, so one family with tens of
thousands of members on different dates takes seconds. So do many families that retry for centuries.

test/waiting.sh times 100,000 families that are certified without offsite, one family of 150,000
amendments whose certificate is overdue for a thousand years, and the longest wait.

test/matters.sh times 100,000 families under 1,000 matters of 100 families each, and a plan with
100,000 each of parties, matters and repeated `covers` lines. The register works out every finding of
every matter, so one family of 100,000 documents under 1,000 matters takes seconds too, and 10 GB of
[memory](#limits).

test/parties.sh times finding a look-alike among 500,000 parties, and between two names with a million
accents each.
