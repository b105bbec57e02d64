# Notes

## Open questions

SPEC.md is a short brief. These are the choices that its owner may want to make differently.

- **Do a family's documents move together?** No. Each moves by its own age, so a contract can be
  offsite while its amendment is still in the working repository. Holds and disposal always cover
  the whole family.
- **When does a retention period start and end?** It runs from the document's signing, and includes
  its last day. Seven years from 2015-03-01 keeps a document through 2022-03-01.
- **Who orders a disposal?** The records office does, by itself, on the first day that nothing keeps
  the family. There's no approval step.
- **Can a hold be lifted?** Yes. A reviewer may give it a release date. Without one it lasts forever.
- **What does a late hold save?** Nothing. Once one repository has begun to destroy a family, the
  others finish the job, and the register reports the hold as too late. So the office keeps ordering
  the purge of an amendment that has outlived its contract, say through an outage, even for months
  after a hold is placed. It could stop, and save what's left.
- **Should the register say "destroyed" before the certificate?** It does, with "not certified", when
  no repository has a copy. A transfer that's still on its way can then bring one back, until the
  purge gets there. The register could keep that word for certified disposals.
- **What if `offsite after` is shorter than `archive after`?** The plan is accepted, and a document
  stays in the working repository until its archive age. It could be refused as a likely slip.
- **Can a document come back from cheaper storage?** No. The brief only moves documents as they age.

## Rules that must always hold

1. Once my hold is acknowledged, the contract and all its amendments survive until I release it.
2. Nothing in a family is destroyed until its last member's retention period has ended.
3. When a disposal is certified, every copy is gone, and no late transfer brings one back.
4. A move never loses a document or comes early, and a finished move leaves no stray copy.
5. I'm told that my hold was too late only if destruction had really begun, and the disposal was
   ordered before I placed it. An answer to a hold is never taken back, whether it came from the
   office or from the register.
6. Once the network delivers again, every hold is answered, and every move and disposal that's due
   is finished.
7. If the register says that a document is kept, it says why. Every reason is true, and no hold that
   stands is left out.

## Other rules

- A document starts in the working repository, and always passes through the archive, even if it's
  already old enough to go offsite.
- A hold doesn't stop a move.
- The whole family is known from the start, so an amendment that's yet to be signed already keeps it.
- A period that would end on a day that its month lacks ends on that month's last day.
- On one day, holds are placed first, then released, and only then may the office order a disposal.
- A release takes effect at the office at once. A hold that's released before it's answered is still
  sent, and the disposal waits for its answer.
- The register shows what's really in the repositories, so it may show a destruction or a late hold
  that the office hasn't heard of yet. Acknowledgments and certificates are dated at the office.
- Of the other members' retention periods, the register cites only the longest, and only if it
  outlasts the document's own. If several tie, it names the one that's first in the plan.
- The register leaves out holds that are placed after its date.
- A plan is refused if it repeats a setting, a contract's name, or a document's or a hold's name
  within a family. It's also refused if an amendment is signed before its contract, a retention
  period ends before the signing, a hold is released before it's placed, or a period runs past 9999.
- Names are compared exactly, so two that differ only in case, or in how an accent is typed, are two
  names.
- A hold may be placed, and is acknowledged, before its contract is signed.
- A plan's lines end with LF or CR LF. Any other line break inside a line is refused, even in a
  comment, where it could hide a statement.
- The same plan and seed give the same run. A family's luck depends on the seed and on its position
  in the plan.
