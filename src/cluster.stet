// The office and the three repositories together, for one family. The network is left outside: any
// message that has ever been sent may be delivered at any time, any number of times, or never.
import ./office { Office, Schedule }
import ./protocol { Day, DocumentId, HoldNumber, Message, Site }
import ./repository { Repository, Response }

pub type Cluster {
  pub readonly today: Day,
  pub readonly office: Office,
  pub readonly working: Repository,
  pub readonly archive: Repository,
  pub readonly offsite: Repository,
  pub readonly sent: Set<Message> = Set(),
}

pub fn Cluster.new(schedules: [Schedule], today: Day) -> Cluster {
  require schedules.size > 0

  Cluster {
    today,
    office: Office(schedules),
    working: Repository(:working, schedules.size),
    archive: Repository(:archive, schedules.size),
    offsite: Repository(:offsite, schedules.size),
  }
}

pub fn Cluster.repository(self, site: Site) -> read Repository {
  match site {
    :working => @working
    :archive => @archive
    :offsite => @offsite
  }
}

// Returns the repositories that really have a copy, whatever the office has heard.
pub fn Cluster.copies(self, document: DocumentId) -> List<Site> {
  Site.all.filter(site => @repository(site).has_copy(document))
}

pub fn Cluster.destruction_began_on(self) -> Day? {
  Site.all.filter_map(site => @repository(site).destroyed_on).min()
}

pub fn Cluster.advance_to(edit self, day: Day) {
  require day >= @today

  @today = day
}

pub fn Cluster.place_hold(edit self) -> HoldNumber { @office.place_hold(@today) }

pub fn Cluster.release_hold(edit self, number: HoldNumber) { @office.release_hold(number) }

// Has the office write its outstanding requests, and returns them for the network to carry.
pub fn Cluster.send_requests(edit self) -> List<Message> {
  requests = @office.requests(@today)
  @sent.extend(requests)
  requests
}

// Returns how a repository responded, or none if the message was for the office.
pub fn Cluster.deliver(edit self, message: Message) -> Response? {
  require @sent.has(message)

  match message {
    :report(from, report) => {
      @office.receive(from, report, @today)
      none
    }
    :request(to, request) => {
      response = match to {
        :working => @working.receive(request, @today)
        :archive => @archive.receive(request, @today)
        :offsite => @offsite.receive(request, @today)
      }

      if response is :send(reply) { @sent.add(reply) }

      response
    }
  }
}
