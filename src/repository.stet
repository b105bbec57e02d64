// The rules that each repository follows. A repository only answers messages. Any message may come
// late or come again, so each rule is safe to repeat, and the office does all the retrying.
import ./protocol { Day, DocumentId, HoldNumber, Message, Request, Site, contract }

// A document passes through these in order, and never goes back. That's how a repository tells a
// late duplicate of a transfer from the first one.
pub type Stage =
  | awaited  // It hasn't arrived.
  | stored   // This repository is in charge of it.
  | leaving  // It's been sent on, and a copy stays until the receipt comes.
  | gone     // The copy is erased.

pub table Refusal | text: Str {
  not_here        | "the document hasn't arrived"
  outranked       | "a later hold outranks it"
  destroyed       | "the family is destroyed here"
  misdirected     | "it isn't meant for this repository"
}

pub type Response =
  | send(Message)
  | note  // It recorded a hold that got here before the contract, and can't acknowledge it yet.
  | refuse(Refusal)

pub type Repository {
  pub readonly site: Site,
  pub readonly stages: List<Stage>,
  pub readonly erased_on: List<Day?>,  // For each document, if there was a copy here to erase.
  pub readonly latest_hold: HoldNumber = 0,
  pub readonly destroyed_on: Day? = none,  // This tombstone is kept forever.
}
  // Nothing can put a copy beside a tombstone.
  claim if @destroyed_on is not none {
    every stage in @stages { stage == :gone }
  }

  // Every document starts in working, so there it either has a copy or has been erased.
  claim @erased_on.size == @stages.size and every document, stage in @stages {
    @site != :working or stage is :stored | :leaving or @erased_on[document] is not none
  }

// Every document starts in the working repository.
pub fn Repository.new(site: Site, document_count: Size) -> Repository {
  stage: Stage = if site == :working { :stored } else { :awaited }
  Repository {
    site,
    stages: List.filled(document_count, stage),
    erased_on: List.filled(document_count, none),
  }
}

pub fn Repository.has_copy(self, document: DocumentId) -> Bool {
  @stages[document] is :stored | :leaving
}

pub fn Repository.receive(edit self, request: Request, today: Day) -> Response {
  if @destroyed_on is not none {
    return match request {
      :hold(_) | :dispose(_) | :purge => :send(:report(@site, :destroyed))
      :move(_) | :transfer(_, _) | :receipt(_) => :refuse(:destroyed)
    }
  }

  match request {
    :move(document) => @send_on(document)
    :transfer(document, latest_hold) => @accept(document, latest_hold)
    :receipt(document) => @finish_move(document, today)
    :hold(number) => @hold(number)
    :dispose(released_through) => @dispose(released_through, today)
    :purge => @destroy(today)
  }
}

fn Repository.send_on(edit self, document: DocumentId) -> Response {
  next = @site.next() else return :refuse(:misdirected)
  match @stages[document] {
    :awaited => :refuse(:not_here)
    :stored | :leaving => {
      @stages[document] = :leaving
      :send(:request(next, :transfer(document, @latest_hold)))
    }
    :gone => :send(:report(@site, :moved(document)))
  }
}

fn Repository.accept(edit self, document: DocumentId, latest_hold: HoldNumber) -> Response {
  previous = @site.previous() else return :refuse(:misdirected)
  if @stages[document] == :awaited {
    @stages[document] = :stored
    @latest_hold = max(@latest_hold, latest_hold)
  }

  :send(:request(previous, :receipt(document)))
}

fn Repository.finish_move(edit self, document: DocumentId, today: Day) -> Response {
  if @stages[document] is :awaited | :stored { return :refuse(:misdirected) }
  if @has_copy(document) { @erased_on[document] = today }
  @stages[document] = :gone
  :send(:report(@site, :moved(document)))
}

fn Repository.hold(edit self, number: HoldNumber) -> Response {
  match @stages[contract] {
    :awaited => {
      @latest_hold = max(@latest_hold, number)
      :note
    }
    :stored => {
      @latest_hold = max(@latest_hold, number)
      :send(:report(@site, :held(number)))
    }

    // A copy that's leaving gives no right to acknowledge: the next repository may already have
    // the contract, and may have obeyed a disposal order.
    :leaving | :gone => @forward(:hold(number))
  }
}

fn Repository.dispose(edit self, released_through: HoldNumber, today: Day) -> Response {
  match @stages[contract] {
    :awaited => :refuse(:not_here)  // The transfer may yet bring a hold.
    :stored if @latest_hold > released_through => :refuse(:outranked)
    :stored => @destroy(today)
    :leaving | :gone => @forward(:dispose(released_through))
  }
}

fn Repository.forward(self, request: Request) -> Response {
  next = @site.next() else return :refuse(:misdirected)
  :send(:request(next, request))
}

fn Repository.destroy(edit self, today: Day) -> Response {
  for document in 0..@stages.size {
    if @has_copy(document) { @erased_on[document] = today }
  }

  @stages = List.filled(@stages.size, Stage.gone)
  @destroyed_on = today
  :send(:report(@site, :destroyed))
}
