# Reviews

## 2027-01-07, at cc6c240

**No bug found.**

### What was tried

- 4,000 random plans of 12 families, with loss, duplicates, delays, outages, racing holds and
  `certify after`. A separate model replayed each trace. No copy was lost, moved early, destroyed
  under an acknowledged hold or left after a certificate. Every location, and every certificate's
  date and names, matched the model.
- 300 random plans with up to 60 matters, many placed on one day. Each gave the same trace and
  register as its holds typed out, and the matters' rows that were sampled agreed with `--matter`.
- The limits of numbers and dates (years 0000 and 9999, periods of 0 days, the longest wait); names in
  other scripts or with invisible characters; CR, CR LF, a byte order mark and UTF-16; a plan that's
  empty, cut short or given twice; the register piped back in; bad options; and a full or closed output.
- 100,000 families under 1,000 matters on a bad network (2 s, 190 MB), 10,000 amendments through a
  ten-year outage (2 s), and 100,000 holds that race one disposal (4 s).

### For the owner to decide

These follow README.md and NOTES.md, but could hurt a user. Each plan begins with:

    until 2022-12-01
    archive after 2 years
    offsite after 5 years

**1. A party's name that only looks the same escapes a matter, with no warning.**

    contract a signed 2019-03-01 keep 3 years
    party Acme
    contract b signed 2019-03-01 keep 3 years
    party acme
    matter m placed 2020-01-01
    covers party Acme

b is `destroyed, certified on 2022-03-06`, and m is `secure`. NOTES.md says that names are compared
exactly. But the same happens when the difference can't be seen: `Acme` followed by a no-break space
(U+00A0), an ideographic space (U+3000) or a zero-width space (U+200B), as pasted text may be, or
`Müller` with its accent typed in two ways. Should a plan with such near-twins be refused?

**2. `certify after` doesn't close a disposal whose contract is in the repository that's down.**

    certify after 30 days
    outage offsite from 2022-01-01 through 2022-12-31
    contract a signed 2015-03-01 keep 7 years

a is `awaiting the disposal order`, nine months after its period ended, and isn't certified until
2023-01-08. Destruction hasn't begun, so by the ticket's own rule the wait hasn't either. So when
offsite is down for a year, as in the ticket, the setting closes no disposal of a contract that's
already offsite. The auditors may expect it to.

**3. A disposal stays open past the wait while a silent repository may have a copy.** This is the open
question in NOTES.md, and it departs from the ticket.

    certify after 30 days
    outage working from 2022-01-01 through 2022-12-31
    contract a signed 2019-03-01 keep 3 years
    amendment b signed 2021-01-15 keep 1 year

The ticket would certify on 2022-04-03, and the program does on 2023-01-08. b really is in working
until then, so the earlier certificate would break SPEC.md, and waiting is the safer choice. But
nothing in the register says that the wait has passed.

**4. A word that begins with `#` is dropped from a party's name.** `party Store #12` and
`party Store #13` are both read as `party Store` and a comment. So `covers party Store #12` holds both
families, with no warning, where any other name of two words is refused.
