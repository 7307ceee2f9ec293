// Fills a server's memory, from permits P0, P1 and so on that take loads in turn.
import tasks
import ./mill { Mill, Volumes }

const tickets_per_permit = 100
const senders = 40
const round_size = 1_000

pub data Traffic { mill: Mill, permits: Int, species: Int, sent: Int = 0, saved: Int = 0 }

// Each permit allows 10 of each species, and has 100 tickets.
pub fn open_permits(mill: Mill, permits: Int, species: Int) -> Traffic {
  allowed: Volumes = Map.of_pairs(List.filled_by(species, at => ("s{at}", 10)))
  for permit in 0..permits {
    first = permit * tickets_per_permit + 1
    mill.open_permit("P{permit}", allowed, first, first + tickets_per_permit - 1)
  }

  Traffic { mill, permits, species }
}

// A load has 7 of its permit's one species. Returns false if the server is full.
fn Traffic.enter(self, load: Int) -> Bool {
  permit = load % @permits
  ticket = permit * tickets_per_permit + load / @permits % tickets_per_permit + 1
  status = @mill.try_scale("L{load}", ticket, Map.of_pairs([("s{permit % @species}", 7)])).status
  if status is not (201 | 507) { panic("an entry got {status}") }
  status == 201
}

// Enters a round of loads, several at once, and returns whether all of them were saved.
fn Traffic.enter_some(edit self) -> Bool {
  counts = tasks.map_index(senders, sender => {
    var count = 0
    while count < round_size / senders and @enter(@sent + count * senders + sender) { count += 1 }
    count
  })

  @sent += round_size
  @saved += counts.sum()
  counts.sum() == round_size
}

pub fn Traffic.enter_up_to(edit self, count: Int) {
  while @sent < count {
    if not @enter_some() { panic("the server was full after {@saved} loads") }
  }
}

pub fn Traffic.fill(edit self) {
  while @enter_some() {}
}

pub fn Traffic.check_none_is_lost(self) {
  var counted = 0
  for permit in 0..@permits {
    counted += @mill.statement("P{permit}").at("crews").at("cal").at("loads").int()
  }

  if counted != @saved {
    panic("{counted} loads are counted, and {@saved} were saved")
  }
}
