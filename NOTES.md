# Notes

## Rules that must always hold

A hold *stands* from the day that it's placed until it's released, so not on its release day.
Comments in src/ cite these rules by number.

1. Once my hold is acknowledged, the contract and all its amendments survive until I release it. So a
   document that's called secured keeps a copy until I release the matter.
2. Nothing in a family is destroyed until its last member's retention period has ended.
3. When a disposal is certified, every copy is gone, and no late transfer brings one back.
4. A move never loses a document or comes early, and a finished move leaves no stray copy.
5. I'm told that my hold was too late only if destruction had really begun, and the disposal was
   ordered before I placed it. An answer to a hold is never taken back, whether it came from the
   office or from the register.
6. Once the network delivers again, every hold is answered, and every move and disposal that's due
   is finished. A disposal isn't due while a hold stands. Once none stands, a disposal that has begun
   is finished and certified.
7. The register calls a document destroyed only when its disposal is certified, and kept only when it
   has a copy. If it's kept, the register says why. Every reason is true, and no hold that stands is
   left out.
8. While my hold stands, even a late one, the office orders nothing in that family destroyed.
9. My matter holds every family that it covers, and no other.
10. Each signed document under my matter is counted once. It's called lost just if it has no copy,
    and its last was erased while the hold stood.
11. No certificate lacks a report unless the plan has `certify after`, and the whole wait has passed
    since the office first heard of destruction.
12. A certificate names just the repositories that hadn't reported by its date. A report that comes
    later changes neither the date nor the names.
13. No plan is accepted with two parties that are look-alikes.
14. Once a disposal order has been sent, even one that was lost or outranked, the office orders no
    amendment of that family moved while my hold stands unanswered.

## Other rules

These are the ones that neither SPEC.md nor README.md gives.

### A run

- Each document starts in the working repository and moves by its own age. It passes through the
  archive even if it's already old enough to go offsite, and never comes back from cheaper storage.
- A retention period runs from the document's signing through its last day. Seven years from
  2015-03-01 keeps a document through 2022-03-01. Any period that would end on a day that its month
  lacks ends on that month's last day.
- The whole family is known from the start. So an amendment that's yet to be signed already keeps it,
  and a hold can be placed and acknowledged before the contract is signed.
- On one day, holds are placed first, then released, and only then may the office order a disposal
  or a purge. So a hold stops an order that would go out on the day that it's placed, and one that's
  released on that same day never stands.
- A hold with no release date lasts forever. A release takes effect at the office at once, but a hold
  that's released before it's answered is still sent.
- The office orders a disposal on the first day that it may, with no approval step.
- Once the office has heard of destruction it orders no moves, even to finish one that has begun.
- The same plan and seed give the same run. A family's luck depends on the seed and on its position
  in the plan.

### What's printed

- The register shows what's really in the repositories, so it may show a destruction or a late hold
  that the office hasn't heard of yet. Acknowledgments and certificates are dated at the office.
- A move that's paused partway is still shown as moving.
- Of the other members' retention periods, the register cites only the longest, and only if it
  outlasts the document's own. If several tie, it names the one that's first in the plan.
- A status names its holds in the order of the holds table.
- The register leaves out holds that are placed after its date. A matter that's placed has its row
  even if that leaves it no holds.
- `--matter` knows every matter in the plan, so one that's yet to be placed has only its headings.
  A typed hold's name is unknown to it. A mistake in the plan is reported before an unknown name.
- With `--matter`, the trace has all that happens to each family that it shows, other holds included.

### Reading a plan

- A plan's lines end with LF or CR LF. Any other line break inside a line is refused, even in a
  comment, where it could hide a statement.
- Only a `matter` or a `contract` line ends a family or a matter. A line that's outside the family or
  the matter that it needs is refused.
- A plan is refused if it repeats a setting, a contract's or a matter's name, or a document's, a hold's
  or a party's name within a family. A contract, a party and a matter may share a name, and are then
  still three things.
- A plan is refused if an amendment is signed before its contract, a retention period ends before the
  signing, a hold or a matter is released before it's placed, a `from` is before its matter's placing
  or after its release, or a period runs past 9999. Equal dates are fine.
- A plan whose offsite date comes before an archive date is refused at the first such document's line.
  The dates are compared, and not the periods.
- Three mistakes take the whole plan to see: a `covers` that reaches no family, a matter with no
  `covers`, and a `hold` with any matter's name. The first of them is reported at its line, but only
  if there's no mistake of another kind. An amendment's name, or a look-alike of a party's, reaches no
  family.
- The message for a look-alike gives the first line that has the other spelling. A mark that changes
  the direction of text is invisible too, but is refused in any name as a control character.
