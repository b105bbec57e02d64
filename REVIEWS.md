# Reviews

## 2027-01-07, at cc6c240

**No bug found.**

### What was tried

- 4,000 random plans of 12 families, with loss, duplicates, delays, outages, racing holds and
  `certify after`. A separate model replayed each trace. No copy was lost, moved early, destroyed
  under an acknowledged hold or left after a certificate. Every location, and every certificate's
  date and names, matched the model.
- 300 random plans with up to 60 matters, many placed on one day. Each gave the same trace and
  register as its holds typed out, and the matters' rows that were sampled agreed with `--matter`.
- The limits of numbers and dates (years 0000 and 9999, periods of 0 days, the longest wait); names in
  other scripts or with invisible characters; CR, CR LF, a byte order mark and UTF-16; a plan that's
  empty, cut short or given twice; the register piped back in; bad options; and a full or closed output.
- 100,000 families under 1,000 matters on a bad network (2 s, 190 MB), 10,000 amendments through a
  ten-year outage (2 s), and 100,000 holds that race one disposal (4 s).

### For the owner to decide

These follow README.md and NOTES.md, but could hurt a user. Each plan begins with:

    until 2022-12-01
    archive after 2 years
    offsite after 5 years

**1. A party's name that only looks the same escapes a matter, with no warning.**

    contract a signed 2019-03-01 keep 3 years
    party Acme
    contract b signed 2019-03-01 keep 3 years
    party acme
    matter m placed 2020-01-01
    covers party Acme

b is `destroyed, certified on 2022-03-06`, and m is `secure`. NOTES.md says that names are compared
exactly. But the same happens when the difference can't be seen: `Acme` followed by a no-break space
(U+00A0), an ideographic space (U+3000) or a zero-width space (U+200B), as pasted text may be, or
`Müller` with its accent typed in two ways. Should a plan with such near-twins be refused?

**2. `certify after` doesn't close a disposal whose contract is in the repository that's down.**

    certify after 30 days
    outage offsite from 2022-01-01 through 2022-12-31
    contract a signed 2015-03-01 keep 7 years

a is `awaiting the disposal order`, nine months after its period ended, and isn't certified until
2023-01-08. Destruction hasn't begun, so by the ticket's own rule the wait hasn't either. So when
offsite is down for a year, as in the ticket, the setting closes no disposal of a contract that's
already offsite. The auditors may expect it to.

**3. A disposal stays open past the wait while a silent repository may have a copy.** This is the open
question in NOTES.md, and it departs from the ticket.

    certify after 30 days
    outage working from 2022-01-01 through 2022-12-31
    contract a signed 2019-03-01 keep 3 years
    amendment b signed 2021-01-15 keep 1 year

The ticket would certify on 2022-04-03, and the program does on 2023-01-08. b really is in working
until then, so the earlier certificate would break SPEC.md, and waiting is the safer choice. But
nothing in the register says that the wait has passed.

**4. A word that begins with `#` is dropped from a party's name.** `party Store #12` and
`party Store #13` are both read as `party Store` and a comment. So `covers party Store #12` holds both
families, with no warning, where any other name of two words is refused.

## 2027-01-07, at 4eca0c0

**No bug found.** This second review looked where the first didn't.

### What was tried

- 600 random plans that mix moves, typed holds, matters, a bad network and `certify after`, each
  stopped by `--until` on 71 days in a row. A separate model worked out every row of the register from
  the plan and the full run's trace, and every `--matter` report on each third day. All matched, word
  for word. Sixteen years on, every hold was answered, and every move and disposal that was due was done.
- The same plans without `certify after`, against a build from before the ticket (688f3a7). The traces,
  registers and matters' reports were the same, byte for byte.
- The rates of loss and duplication over 460,000 messages, the spread of delays, and neighboring seeds.
- A plan reached through a link, a slow pipe or a name that isn't UTF-8; a broken link, a folder and a
  closed input; and names that are keywords or options.
- 100,000 amendments on scattered dates (4 s), 10,000 families with every message doubled and months
  late (4 s), and 100 families with offsite down until 9999 (6 s). Item 9 has two larger plans.

### For the owner to decide

These too follow README.md and NOTES.md, but could hurt a user. Each plan begins with the same three
lines as in the first review.

**5. A move that's ordered under a hold can carry a document to its destruction.** Run with `--seed 26`:

    delay 1 to 9 days
    contract a signed 2019-03-01 keep 3 years
    amendment b signed 2020-03-04 keep 1 year
    matter m placed 2022-03-03
    covers contract a

The office sends the archive a disposal order on 03-02, and m is placed on 03-03. On 03-04, with both
unanswered, it orders b moved to that archive, which destroys it on 03-11. Working erases the last copy
on 03-18, when the receipt comes, so b is `LOST on 2022-03-18, under the hold`. If b is signed on
2021-01-15, and so isn't moved, it's `kept for late hold m`. NOTES.md says that a hold doesn't stop a
move, but here the loss comes from an order written after the hold. Should moves wait while a hold
races a disposal order?

**6. A move toward a repository that's down stalls the family for the whole outage.**

    outage offsite from 2022-01-01 through 2022-12-31
    contract a signed 2017-02-01 keep 10 years
    matter m placed 2022-03-01
    covers contract a

a's only copy is in the archive, which is up. But it's `moving to offsite`, so the hold isn't
acknowledged until 2023-01-09, and m is `NOT SECURE` for ten months. A disposal stalls likewise: with
`keep 5 years`, `certify after 30 days` and no matter, a is `awaiting the disposal order`, and isn't
certified until 2023-01-09. So item 2 also reaches each contract that comes due offsite in the outage.

**7. A disposal stays open past the wait for a repository that has no copy.** NOTES.md's open question
names this case. Unlike in item 3, the ticket's certificate would have been true.

    certify after 30 days
    outage archive from 2022-01-01 through 2022-12-31
    contract a signed 2015-03-01 keep 7 years
    amendment b signed 2020-02-01 keep 1 year

The archive missed every transfer of b, but the office can't know that. Both documents read
`no stored copy, not certified: no report from archive` until 2023-01-08.

**8. A matter is `secure` though a family that it names was destroyed after the matter was placed.**

    contract a signed 2019-03-01 keep 3 years
    contract b signed 2019-03-01 keep 9 years
    matter m placed 2020-01-01
    covers contract b
    covers contract a from 2022-06-01

a is destroyed on 2022-03-03, two years into the matter but before its `from`. It counts as GONE, just
like a routine disposal from before the dispute. Would counsel need to tell those apart?

**9. Many matters over the same documents take gigabytes.** README.md says that one family of 100,000
documents under 1,000 matters takes seconds. It took 11 s, but also 10 GB of memory, to print 1.1 GB.
10,000 families that are each under 1,000 matters took 13 s and 4 GB.
