// The rules that each repository follows. A repository only answers messages. Any message may come
// late or come again, so each rule is safe to repeat, and the office does all the retrying.
import ./protocol { DocumentId, Message, Request, Site }

// A document passes through these in order, and never goes back. That's how a repository tells a
// late duplicate of a transfer from the first one.
pub type Stage =
  | awaited  // It hasn't arrived.
  | stored   // This repository is in charge of it.
  | leaving  // It's been sent on, and a copy stays until the receipt comes.
  | gone     // The copy is erased.

pub table Refusal | text: Str {
  not_here        | "the document hasn't arrived"
  misdirected     | "it isn't meant for this repository"
}

pub type Response = send(Message) | refuse(Refusal)

pub type Repository { pub readonly site: Site, pub readonly stages: List<Stage> }

// Every document starts in the working repository.
pub fn Repository.new(site: Site, document_count: Size) -> Repository {
  stage: Stage = if site == :working { :stored } else { :awaited }
  Repository { site, stages: List.filled(document_count, stage) }
}

pub fn Repository.has_copy(self, document: DocumentId) -> Bool {
  @stages[document] is :stored | :leaving
}

pub fn Repository.receive(edit self, request: Request) -> Response {
  match request {
    :move(document) => @send_on(document)
    :transfer(document) => @accept(document)
    :receipt(document) => @finish_move(document)
  }
}

fn Repository.send_on(edit self, document: DocumentId) -> Response {
  next = @site.next() else return :refuse(:misdirected)
  match @stages[document] {
    :awaited => :refuse(:not_here)
    :stored | :leaving => {
      @stages[document] = :leaving
      :send(:request(next, :transfer(document)))
    }
    :gone => :send(:report(@site, :moved(document)))
  }
}

fn Repository.accept(edit self, document: DocumentId) -> Response {
  previous = @site.previous() else return :refuse(:misdirected)
  if @stages[document] == :awaited { @stages[document] = :stored }
  :send(:request(previous, :receipt(document)))
}

fn Repository.finish_move(edit self, document: DocumentId) -> Response {
  if @stages[document] is :awaited | :stored { return :refuse(:misdirected) }
  @stages[document] = :gone
  :send(:report(@site, :moved(document)))
}
