# holds

This program simulates how a legal department stores and destroys its contracts. It shows whether an
order to preserve a contract arrives in time when messages can be lost, repeated or delayed. You write
a *plan* with the contracts and their dates. The program prints a *register*, which says where each
document is and why it's still kept.

## Running it

This plan is in examples/first.plan:

```text
until 2027-01-07
archive after 2 years
offsite after 5 years

contract acme signed 2015-03-01 keep 7 years
  amendment acme-prices signed 2023-06-15 keep 7 years

contract birch signed 2016-05-10 keep 6 years
  hold lee-v-birch placed 2021-11-04

contract cedar signed 2017-09-30 keep 7 years
  hold cedar-claim placed 2025-02-03
```

Build the program, and run the plan:

    stet build
    tmp/main examples/first.plan

```text
Register on 2027-01-07

DOCUMENT       LOCATION  STATUS
acme           offsite   kept for retention of acme-prices through 2030-06-15
  acme-prices  archive   kept for retention through 2030-06-15
birch          offsite   kept for hold lee-v-birch
cedar          none      destroyed, certified on 2024-10-05

HOLD         FAMILY  PLACED      OUTCOME
lee-v-birch  birch   2021-11-04  acknowledged on 2021-11-06
cedar-claim  cedar   2025-02-03  TOO LATE: destruction began on 2024-10-02
```

- A *family* is a contract with its amendments, and each of those is a *document*. As a document ages,
  the records *office* moves it through three *repositories*: working, archive and offsite.
- `keep` gives a document's *retention period*. A family stays until the last of its periods has ended,
  so acme is kept for its amendment's. Then the office orders its *disposal*, which destroys every copy.
- A *hold* forbids destroying a family during a dispute. It *stands* from the day that it's placed until
  it's released, so not on its release day. The family is safe once a repository has *acknowledged* the
  hold, as with birch. The hold on cedar came after destruction had begun, and so was too late.
- A disposal is *certified* when the office records that every copy is gone for good.

That plan's network is reliable. [This one](examples/department.plan) loses messages, and the seed
chooses which:

    tmp/main examples/department.plan                     # a hold on cedar loses its race
    tmp/main examples/department.plan --seed 9            # here that hold wins
    tmp/main examples/department.plan --until 2024-10-10  # the first run, partway through
    tmp/main examples/department.plan --trace             # every message, family by family

With no file, the program reads standard input. It exits with 1 for a mistake in the plan, 2 for a wrong
option, an unknown matter or an unreadable file, and 3 if output couldn't be written. If a pipe's
reader stops early, as `head` does, it ends quietly with 141. A late hold or a lost document is a
result, and exits with 0.

## The plan

A plan has one statement on each line, as in [the example](examples/department.plan). A NAME is one
word, a DATE looks like `2027-01-31`, and a PERIOD is `7 years`, `18 months` or `30 days`. A word that
begins with `#` starts a comment. Right after the name on a `party` or `covers` line, that word has to
be just `#`, so `party Store #12` is refused. `Store#12` is a name.

| Line | Meaning |
|-|-|
| `until DATE` | The date of the register. Required. |
| `archive after PERIOD` | The age at which a document moves to the archive. Required before any contract. |
| `offsite after PERIOD` | The age at which it moves offsite. Required before any contract. No document's offsite date may come before its archive date. |
| `contract NAME signed DATE keep PERIOD` | Begins a family. `keep through DATE` works too. |
| `amendment NAME signed DATE keep PERIOD` | Adds to the family above, with its own retention period. |
| `hold NAME placed DATE` | Holds the family above. It may end with `released DATE`. |
| `party NAME` | Names a counterparty of the family above, which may have several. |
| `matter NAME placed DATE` | Begins a matter, and ends the family above. It may end with `released DATE`. |
| `covers contract NAME` | Adds a family to the matter above, which a `contract` line ends. It may end with `from DATE`. |
| `covers party NAME` | The same, for every family with that party. |
| `lose N%` | The share of messages that are lost. 0% by default. |
| `duplicate N%` | The share of the others that arrive twice. 0% by default. |
| `delay N to N days` | How long a message takes. 1 day by default. |
| `retry after N days` | When the office repeats an unanswered request. 7 days by default. |
| `certify after N days` | When the office [stops waiting](#certifying-without-the-last-reports) for reports of destruction. Never, by default. |
| `outage REPOSITORY from DATE through DATE` | `working`, `archive` or `offsite` misses whatever arrives. |

### Parties' names

A party has to be typed the same way throughout the plan, or a family could escape a matter that
covers it. So a `party` line is refused if its name is a *look-alike* of an earlier one's, in any
family. Look-alikes differ, but only in any of these:

- case, by Unicode's default rules, as with `Acme` and `acme`, or `Straße` and `STRASSE`
- whether an accent is typed as one character or two
- invisible characters (Unicode's default ignorable ones), anywhere
- once those are set aside, spaces of any kind at either end, such as a pasted no-break space

Names are otherwise compared exactly, so `Müller` and `Muller` are two parties.

## Matters

A *matter* is one dispute over many families. It places one hold, with its own name, on each family that
it covers, anywhere in the plan. The hold is placed on the earliest date among the `covers` lines that
reach that family. Without `from`, that's the matter's date. The matter's release releases them all.
The run is exactly as if those holds were typed at each family's end, in the matters' order.

The register ends with a row for each matter that's placed so far, in the plan's order. For
[this plan](examples/matters.plan), that's:

```text
MATTER  FAMILIES  SECURED  UNSECURED  LOST  GONE  RELEASED  STATUS
lee     4         2        2          1     1     0         NOT SECURE
```

FAMILIES counts the holds that are placed so far. The next five count *findings*, which say what became
of each document. STATUS is the first that fits: `released on DATE`; `NOT SECURE` if any document is
unsecured or lost; `secure` if any is secured; `nothing held`.

`--matter NAME` prints the findings of the same run, in place of the register. With it, `--trace`
shows only the families that FAMILIES counts.

    tmp/main examples/matters.plan --matter lee

```text
Matter lee on 2022-06-01

DOCUMENT       LOCATION  HELD FROM   FINDING
acme           archive   2022-03-05  secured on 2022-03-11
  acme-prices  working   2022-03-05  secured on 2022-03-11
birch          none      2022-03-05  LOST on 2022-03-05, under the hold
  birch-term   working   2022-03-05  UNSECURED: hold too late
cedar          none      2022-03-05  gone on 2022-03-04, before the hold
dune           working   2022-05-30  UNSECURED: hold not yet acknowledged
```

Each signed document in those families has one finding:

| Stored copy | When | Finding |
|-|-|-|
| yes | the hold is released | `released` |
| yes | it stands, acknowledged on DATE | `secured on DATE` |
| yes | it stands, unanswered | `UNSECURED: hold not yet acknowledged` |
| yes | it stands, too late | `UNSECURED: hold too late` |
| no | DATE is before its placing | `gone on DATE, before the hold` |
| no | it stood on DATE | `LOST on DATE, under the hold` |
| no | otherwise | `gone on DATE, after release` |

The hold's answer is the one in the holds table. With no copy, DATE is the last day on which a
stored copy of that document was erased, for any reason. If a copy in transit arrives afterwards, the
finding changes.

## The rules that the nodes follow

There are four nodes: a records office (src/office.stet) and three repositories
(src/repository.stet). They share a calendar, and otherwise know only what messages tell them.

- **Moving.** A repository sends a copy onward, and erases its own when the receipt comes. It
  remembers that the document has passed through, so a late duplicate isn't stored again.
- **Chasing.** The office sends holds and disposal orders to where it last heard the contract was.
  A repository that has sent the contract on forwards them. Only the one in charge of the contract
  acknowledges a hold or begins a disposal, and the holds it has acknowledged travel with the contract.
- **Racing.** The office orders a disposal when every retention period has ended and every hold is
  answered and released. It can't recall the order, but a later hold that gets there first outranks it.
- **Pausing.** Once the office has ever sent a family's disposal order, it neither sends nor repeats an
  order to move an amendment while a hold stands that it has no answer to. On the first day that no
  such hold stands, it orders the moves that are due, unless it has heard of destruction. The
  contract's own moves go on, since a hold can't be answered while it's between repositories.
- **Destroying.** A repository erases its copies of the family and keeps a tombstone, which refuses
  any transfer. The office orders the others to *purge*, which is to do the same. It certifies when
  all three have reported, or when it [stops waiting](#certifying-without-the-last-reports).
- **Stopping.** While any hold stands, however late, the office sends no order to purge. What's left
  stays where it is, and the office orders the purge on the first day that no hold stands.

Messages that were already sent can't be recalled, and are obeyed. If all three repositories report
destruction, or the office stops waiting for the rest, it certifies the disposal, even while a hold
stands.

The register says "destroyed" only of a certified disposal. From the start of destruction until the
certificate, a document's status is one of these:

| Stored copy | A hold stands | Status |
|-|-|-|
| yes | yes | `kept for late hold lee; late hold tax` |
| no | yes | `no stored copy, not certified: purging stopped for late hold lee` |
| yes | no | `awaiting destruction, which began on DATE` |
| no | no | `no stored copy, not certified: no report from working, offsite` |

## Certifying without the last reports

With `certify after N days`, a wait begins on the day that the office first hears that a family is
destroyed anywhere. Holds neither pause it nor restart it. N days later, once that day's messages have
arrived, the office certifies without the repositories that are still silent, and sends nothing more
for that family. A later report changes neither the date nor the names.

    destroyed, certified on 2022-04-03 without a report from archive, offsite

A disposal stays open past the wait while a silent repository may have a copy, since a certificate
says that every copy is gone. A repository may have one if the office last heard that a document was
there, or has ordered one moved there and hasn't heard that it left. The orders to purge and the
statuses then go on as usual, and the office certifies on the first day that no such repository is
silent.

## Limits

- **A late hold is no promise that anything survives.** Messages that were already sent are obeyed, so
  an order to purge or to move that went out before the hold can still destroy an amendment.
- **A `secure` matter may have missed a family.** One that's destroyed after the matter is placed, but
  before its own `from`, counts as GONE, so the matter can still be `secure`. A family whose `from` is
  still to come isn't counted at all.
- **Misspelled parties aren't caught,** and nor are similar letters from other alphabets. So
  `covers party Acme` misses a family with `party Acne`.
- **An outage stalls a family.** While a contract is in, or is moving to, a repository that's down, no
  hold on it is acknowledged and its disposal can't begin, even with `certify after`.
- **A disposal can stay open past the `certify after` wait.** The office goes by what it has ordered and
  heard, so it may even wait for a repository that in fact has no copy.
- **Some plans take seconds.** Until it hears of destruction, the office looks over a whole family on
  each day that something happens to it. So one family with tens of thousands of members on different
  dates takes seconds. So do many families that retry for centuries.
- **Memory grows with the register.** 10,000 documents under 1,000 matters took 1 GB to print 109 MB.
  One family of 100,000 documents under 1,000 matters took 11 seconds and 10 GB.

## What's proved

The proofs cover any number of documents and holds, however messages are lost, repeated, delayed or
reordered. They assume that nodes keep what they've stored and agree on the date, and that memory
doesn't run out. They start from the plan as it was read, and end before anything is put into words.
`stet prove` checks them.

- **Documents survive** (src/cluster_rules.stet). Every document in a family has a copy while an
  acknowledged hold stands, or any of its retention periods runs. Until destruction begins, no move
  loses a document or comes early. Its only copies are then where the office last heard it was and, if
  it's due to move, in the next repository.
- **Answers are final** (src/cluster_rules.stet). The office never takes back an answer to a hold. It
  calls one too late only if destruction has begun, by an order from before the hold was placed.
- **Certificates are true** (src/cluster_rules.stet, src/office.stet). Once a disposal is certified, no
  repository ever has a copy. The certificate names exactly those that hadn't reported when it was
  written, and never changes. It lacks a report only if the whole `certify after` wait has passed.
- **The office obeys the plan's holds** (src/simulation.stet). While one stands, it sends no order to
  destroy that family. After a disposal order, it orders no amendment moved while one stands unanswered.
- **The work can be finished** (src/healing.stet). Suppose that five rounds of the office's requests get
  through one after another, with all the messages that they lead to, while the date and the holds stand
  still. Then every hold is answered. If a retention period or an acknowledged hold keeps the family,
  each document has one copy, in the repository for its age. Otherwise the disposal is certified, unless
  a late hold stands.
- **Statuses are true** (src/statuses.stet). A document that's called kept has a copy and at least one
  reason. Each reason is true, and no hold that stands is left out. One that's called destroyed is
  certified, and has no copy. A hold is called acknowledged exactly when the office has heard that it is.
- **A matter holds what it covers** (src/matters.stet, src/plan_reader.stet). Each family has one hold
  from each matter that covers it, from the earliest date, and none from any other. No accepted plan has
  two different parties whose names are worked out to look the same.
- **Findings are true** (src/findings.stet). Under a hold, each signed document has the finding in
  [the table](#matters), and adding its family to a matter's row counts it once. A matter is never
  `secure` or `nothing held` while it counts an unsecured or a lost document.

## What's only tested

`stet test --scripts` tries fixed cases, checks random plans against a plain model (src/auditor.tests),
and runs very large plans. Only those tests show that:

- The plan is read correctly, with its dates, its mistakes and its order of holds on one day, and just
  the [look-alikes](#parties-names) are worked out to look the same.
- The office sends, repeats and resumes each request on the right day. It certifies on the right day
  too, after all of that day's reports.
- The simulated network has the plan's rates and outages, and with the retries it gets the work finished.
- Each family is added to a matter's row once, with the findings of the right hold. `--matter` chooses
  the right families, and a matter's status is right in the cases that aren't proved above.
- The wording, the rows, the LOCATION column, the trace and the command line are right.
- The command always ends, and never stops at one of the checks that it makes as it runs. Those check
  that only messages that were sent are delivered, that the date never goes back, and that a hold is
  placed before it's released.
