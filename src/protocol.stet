// The messages that the records office and the three repositories exchange about one family.
// Families share nothing, so every node keeps its state, and follows its rules, family by family.

// The repositories, in the order that a document passes through them.
pub type Site = working | archive | offsite

pub table Site.next(self) -> Site? {
  :working => :archive
  :archive => :offsite
  :offsite => none
}

pub table Site.previous(self) -> Site? {
  :working => none
  :archive => :working
  :offsite => :archive
}

// A document's position in its family. The contract comes first, and its amendments follow.
pub type DocumentId = Size

// What a repository can be asked to do.
pub type Request =
  | move(DocumentId)      // From the office: pass this document to the next repository.
  | transfer(DocumentId)  // From the previous repository: here's a copy.
  | receipt(DocumentId)   // From the next repository: I have it, so erase yours.

// What a repository can tell the office.
pub type Report =
  | moved(DocumentId)  // The next repository has this document, and my copy is erased.

pub type Message = request(to: Site, Request) | report(from: Site, Report)
