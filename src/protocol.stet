// The messages that the records office and the three repositories exchange about one family.
// Families share nothing, so every node keeps its state, and follows its rules, family by family.
//
// Holds and disposal orders both chase the family's contract. Only the repository that's in charge
// of the contract may acknowledge a hold or begin a disposal, so one node settles each race.

// A date, as the number of days since 1970-01-01.
pub type Day = Int

// The repositories, in the order that a document passes through them.
pub type Site = working | archive | offsite

pub table Site.next(self) -> Site? {
  :working => :archive
  :archive => :offsite
  :offsite => none
}

pub table Site.previous(self) -> Site? {
  :working => none
  :archive => :working
  :offsite => :archive
}

// A document's position in its family. The contract comes first, and its amendments follow.
pub type DocumentId = Size
pub const contract: DocumentId = 0

// The office numbers a family's holds from 1 as they're placed, and 0 stands for no hold. A
// disposal order says which holds were released when it was written, so any later hold outranks it.
// That means a repository need only remember the highest number, and a release needs no message.
pub type HoldNumber = Size

// What a repository can be asked to do.
pub type Request =
  | move(DocumentId)  // Pass this document to the next repository.
  | transfer(DocumentId, latest_hold: HoldNumber)  // Here's a copy, and the holds that follow it.
  | receipt(DocumentId)  // The transfer arrived, so erase your copy.
  | hold(HoldNumber)  // Preserve the family.
  | dispose(released_through: HoldNumber)  // Destroy the family, unless it has a later hold.
  | purge  // Destruction has begun, so erase your copies.

// What a repository can tell the office.
pub type Report =
  | moved(DocumentId)  // The next repository has this document, and my copy is erased.
  | held(HoldNumber)   // I acknowledge this hold.
  | destroyed          // I have no copy of anything in the family, and will never accept one.

pub type Message = request(to: Site, Request) | report(from: Site, Report)
