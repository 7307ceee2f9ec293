// Steps for the scripts that fill a server's memory, from permits that take loads in turn.
import exec
import json { Json }
import tasks
import web
import ./built_server { add_named_user, call, send }

const tickets_per_permit = 100
const senders = 40
const round_size = 1_000

pub type Volume = Decimal(3)
pub type Volumes = Map<Text, Volume>

pub data Listed is Json { id: Text, overrun: Volumes }
data Page is Json { items: List<Listed>, next: Text? }

pub data Mill {
  forester: web.Client,
  scaler: web.Client,
  crew: web.Client,
  permits: Int,
  species: Int,
  sent: Int = 0,
  saved: Int = 0,
}

pub fn limited_to(memory: Str, folder: Str) -> List<exec.Variable> {
  [
    exec.Variable { name: "STET_MEMORY", value: memory },
    exec.Variable { name: "DATA", value: folder },
  ]
}

// Each permit allows 10 of each species, and has 100 tickets.
pub fn open_mill(permits: Int, species: Int) -> Mill {
  mill = Mill {
    forester: add_named_user("fay", "forester"),
    scaler: add_named_user("sam", "scaler"),
    crew: add_named_user("cal", "crew"),
    permits,
    species,
  }

  allowed = Map.of_pairs(List.filled_by(species, at => ("s{at}", 10)))
  for permit in 0..permits {
    terms = json.object().put("id", "P{permit}").put("allowed", allowed).finish()
    _ = call(mill.forester, "POST", "/permits", terms, 201)
    first = permit * tickets_per_permit + 1
    last = first + tickets_per_permit - 1
    block = json.object().put("crew", "cal").put("first", first).put("last", last).finish()
    _ = call(mill.forester, "POST", "/permits/P{permit}/blocks", block, 201)
  }

  mill
}

// A load has 7 of its permit's one species. Returns false if the server is full.
fn Mill.enter(self, load: Int) -> Bool {
  permit = load % @permits
  ticket = permit * tickets_per_permit + load / @permits % tickets_per_permit + 1
  volumes = json.object().put("s{permit % @species}", 7)
  entry = json.object().put("ticket", ticket).object("volumes", volumes).finish()
  status = send(@scaler, "PUT", "/loads/L{load}/scale", entry).status
  if status is not (201 | 507) { panic("an entry got {status}") }
  status == 201
}

// Enters a round of loads, several at once, and returns whether all of them were saved.
fn Mill.enter_some(edit self) -> Bool {
  counts = tasks.map_index(senders, sender => {
    var count = 0
    while count < round_size / senders and @enter(@sent + count * senders + sender) { count += 1 }
    count
  })

  @sent += round_size
  @saved += counts.sum()
  counts.sum() == round_size
}

pub fn Mill.enter_up_to(edit self, count: Int) {
  while @sent < count {
    if not @enter_some() { panic("the server was full after {@saved} loads") }
  }
}

pub fn Mill.fill(edit self) {
  while @enter_some() {}
}

pub fn Mill.statement(self, permit: Int) -> json.Doc {
  call(@forester, "GET", "/permits/P{permit}/statement", "", 200)
}

pub fn Mill.loads_on(self, permit: Int) -> Int {
  @statement(permit).at("crews").at("cal").at("loads").int()
}

pub fn Mill.check_none_is_lost(self) {
  var counted = 0
  for permit in 0..@permits { counted += @loads_on(permit) }
  if counted != @saved {
    panic("{counted} loads are counted, and {@saved} were saved")
  }
}

// The first permit's.
pub fn Mill.list(self, only_overruns: Bool) -> List<Listed> {
  var loads = List<Listed>(), cursor = ""
  loop {
    path: Url = "/permits/P0/loads?only_overruns={only_overruns}&from={cursor}"
    page = call(@forester, "GET", path, "", 200).root().decode<Page>()
    loads.append(page.items)
    cursor = page.next else return loads
  }
}
