# Notes

## Open questions

None.

## Rules that must always hold

A hold *stands* from the day that it's placed until it's released, so not on its release day.

1. Once my hold is acknowledged, the contract and all its amendments survive until I release it.
2. Nothing in a family is destroyed until its last member's retention period has ended.
3. When a disposal is certified, every copy is gone, and no late transfer brings one back.
4. A move never loses a document or comes early, and a finished move leaves no stray copy.
5. I'm told that my hold was too late only if destruction had really begun, and the disposal was
   ordered before I placed it. An answer to a hold is never taken back, whether it came from the
   office or from the register.
6. Once the network delivers again, every hold is answered, and every move and disposal that's due
   is finished. A disposal isn't due while a hold stands. Once none stands, a disposal that has begun
   is finished and certified.
7. The register calls a document destroyed only when its disposal is certified, and kept only when it
   has a copy. If it's kept, the register says why. Every reason is true, and no hold that stands is
   left out.
8. While my hold stands, even a late one, the office orders nothing in that family destroyed.
9. My matter holds every family that it covers, and no other.
10. A document that's called secured keeps a copy until I release the matter.
11. Each signed document under my matter is counted once. It's called lost just if it has no copy,
    and its last was erased while the hold stood.
12. No certificate lacks a report unless the plan has `certify after`, and the whole wait has passed
    since the office first heard of destruction.
13. A certificate names just the repositories that hadn't reported by its date. A report that comes
    later changes neither the date nor the names.
14. No plan is accepted with two parties that are look-alikes.
15. Once a disposal order has been sent, the office orders no amendment of that family moved while my
    hold stands unanswered.

## Other rules

- Each document moves by its own age, so a contract can be offsite while its amendment is still in
  the working repository. Holds and disposal always cover the whole family.
- Nothing comes back from cheaper storage.
- A retention period runs from the document's signing through its last day. Seven years from
  2015-03-01 keeps a document through 2022-03-01.
- The office orders a disposal by itself, on the first day that nothing keeps the family. There's no
  approval step.
- A reviewer may give a hold a release date. Without one it lasts forever.
- A document starts in the working repository, and always passes through the archive, even if it's
  already old enough to go offsite.
- A hold stops a move only under rule 15. Any disposal order counts there, even one that was lost, or
  that an earlier hold outranked. A move that's stopped partway is still shown as moving.
- The whole family is known from the start, so an amendment that's yet to be signed already keeps it.
- A period that would end on a day that its month lacks ends on that month's last day.
- On one day, holds are placed first, then released, and only then may the office order a disposal
  or a purge. So a hold stops an order that would go out on the day that it's placed, and one that's
  released on that same day never stands.
- A release takes effect at the office at once. A hold that's released before it's answered is still
  sent, and the disposal waits for its answer.
- A late hold stops the office's orders to purge, but messages already sent are obeyed. If all three
  repositories report destruction, or it stops waiting for the rest, the office certifies, even while
  a hold stands.
- With `certify after N days`, the wait ends N days after the office first hears of destruction, once
  that day's messages have arrived. Holds neither pause it nor restart it.
- When the wait has ended, the office certifies on the first day that no silent repository may have
  a copy. One may if the office last heard that a document was there, or has ordered one moved there
  and hasn't heard that it left. Until then the orders to purge and the statuses go on as usual.
- From the day of a certificate the office sends nothing for that family. Messages already sent arrive.
- Once the office has heard of destruction it orders no moves, so what's left stays where it is, even
  partway through a move. As soon as no hold stands, it orders the purge at each repository that
  hasn't reported, without waiting for a retry to come due.
- From the start of destruction until the certificate, a document's status goes by whether it has a
  stored copy and whether a hold stands. It names every hold that stands, in the holds table's order.
- The register shows what's really in the repositories, so it may show a destruction or a late hold
  that the office hasn't heard of yet. Acknowledgments and certificates are dated at the office.
- Of the other members' retention periods, the register cites only the longest, and only if it
  outlasts the document's own. If several tie, it names the one that's first in the plan.
- The register leaves out holds that are placed after its date.
- A plan is refused if it repeats a setting, a contract's name, or a document's or a hold's name
  within a family. It's also refused if an amendment is signed before its contract, a retention
  period ends before the signing, a hold is released before it's placed, or a period runs past 9999.
- A plan is refused, at the first such document's line, if a document's offsite date would come before
  its archive date. The dates are compared, and not the periods. Equal dates are fine.
- A plan is refused at the line of a `covers` that reaches no family, or whose `from` is before its
  matter's placing or after its release; of a matter that has no `covers`, repeats a matter's name or
  is released before it's placed; of a party that's repeated within a family; of a `hold` with any
  matter's name; and of any line that's outside the family or matter that it needs.
- Three of those mistakes take the whole plan to see: a `covers` that reaches no family, a matter with
  no `covers`, and a `hold` with a matter's name. The first of them in the plan is reported, but only
  if there's no mistake of another kind.
- Only a `matter` or a `contract` line ends a family or a matter. A setting or an outage doesn't.
- `covers contract` takes a contract's name, and not an amendment's. A contract, a party and a matter
  may share a name, and are then still three things.
- A matter may cover a family more than once, even by the same line twice, and still places one hold.
- A `from` may be the day of the placing or of the release. In the second case the hold never stands.
- A matter that's placed has its row even if none of its holds is placed yet. Its status speaks only
  of the holds that are, so it can be `secure` while a family's `from` is still to come.
- A copy that's erased because its move is finished counts as erased, as does one that's purged. A
  repository that has no copy of a document erases none when it reports destruction.
- `--matter` knows every matter in the plan, so one that's yet to be placed has only its headings.
  A typed hold's name is unknown to it. A mistake in the plan is reported before an unknown name.
- With `--matter`, the trace has all that happens to each family that it shows, other holds included.
- Only `party` lines are checked for look-alikes. Two contracts, amendments, holds or matters may
  have names that differ only in case, and a `covers party` with a look-alike reaches no family.
- The message for a look-alike gives the first line that has the other spelling. A mark that changes
  the direction of text is invisible too, but is refused in any name as a control character.
- A hold may be placed, and is acknowledged, before its contract is signed.
- A plan's lines end with LF or CR LF. Any other line break inside a line is refused, even in a
  comment, where it could hide a statement.
- The same plan and seed give the same run. A family's luck depends on the seed and on its position
  in the plan.
