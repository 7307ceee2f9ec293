// Pages through the loads of the largest permits once they're overrun, and times that.
import json { Json }
import tasks
import web
import ./built_server { add_user, call, kill, start, stop }

const load_count = 100_000
const block_size = 10_000
const senders = 100
const time_limit = 10s
const all_species: List<Text> = ["pine", "fir", "oak", "ash", "elm"]

type Volume = Decimal(3)
type Volumes = Map<Text, Volume>

data Listed is Json { id: Text, ticket: Int, overrun: Volumes }
data Page is Json { items: List<Listed>, next: Text? }

data Mill { forester: web.Client, scaler: web.Client }

fn of_each(volume: Volume) -> Volumes { Map.of(all_species, species => (copy species, volume)) }

// A list goes by id, so these are in a very different order from the tickets.
fn id_on(ticket: Int) -> Text { "L{ticket * 7_919 % 1_000_003}" }

fn Mill.scale(self, ticket: Int, revision: Int, volumes: Volumes) {
  entry = json.object().put("ticket", ticket).put("revision", revision).put("volumes", volumes)
  _ = call(@scaler, "PUT", "/loads/{id_on(ticket)}/scale", entry.finish(), 201)
}

// Each ticket from `first` on gets a load with 7 of each species. That ticket's is measured first,
// and each block's before the next block's.
fn Mill.fill(self, permit: Str, allowed: Volumes, first: Int) {
  terms = json.object().put("id", permit).put("allowed", allowed).finish()
  _ = call(@forester, "POST", "/permits", terms, 201)
  for low in first..first + load_count by block_size {
    block = json.object().put("crew", "crew").put("first", low).put("last", low + block_size - 1)
    _ = call(@forester, "POST", "/permits/{permit}/blocks", block.finish(), 201)
    @scale(low, 1, of_each(7))
    _ = tasks.map_index(senders, sender => {
      for ticket in low + 1 + sender..low + block_size by senders { @scale(ticket, 1, of_each(7)) }
    })
  }
}

// If there's a `busy_from`, a load from that ticket on is corrected before each page, to the
// volumes that it had.
fn Mill.list(self, permit: Str, only_overruns: Bool, busy_from: Int? = none) -> List<Listed> {
  var loads = List<Listed>(), cursor = "", spent = 0s
  loop {
    if busy_from is some(first) { @scale(first + loads.size, 2, of_each(7)) }
    started = Clock.monotonic()
    path: Url = "/permits/{permit}/loads?only_overruns={only_overruns}&from={cursor}"
    page = call(@forester, "GET", path, "", 200).root().decode<Page>()
    loads.append(page.items)
    spent += Clock.monotonic() - started
    if spent >= time_limit {
      panic("only {loads.size} of {permit}'s loads were listed in time")
    }

    cursor = page.next else break
  }

  ids = loads.map(load => load.id)
  if not ids.is_sorted() or Set.of(ids).size != ids.size { panic("the loads are out of order") }
  loads
}

fn check_flags(loads: [Listed], count: Int, flags_on: fn(Int) -> Volumes) {
  if loads.size != count { panic("{loads.size} loads were listed, and not {count}") }
  for load in loads {
    if load.overrun != flags_on(load.ticket) { panic("{load.id} has the wrong flags") }
  }
}

fn flag_the_first_load(mill: Mill) {
  mill.fill("E", of_each(1_000_000), first: 1)
  var corrected = of_each(7)
  corrected["larch"] = 1
  mill.scale(1, 2, corrected)

  larch: Volumes = Map.of_pairs([("larch", 1)])
  check_flags(mill.list("E", false), load_count, ticket => if ticket == 1 { larch } else { Map() })
}

fn flag_half_of_the_loads(mill: Mill) {
  mill.fill("F", of_each(350_000), first: 100_001)
  check_last_half(mill)
  check_flags(mill.list("F", false), load_count, ticket => if ticket > 150_000 {
    of_each(7)
  } else {
    Map()
  })
}

fn check_last_half(mill: Mill) {
  flagged = mill.list("F", true)
  check_flags(flagged, 50_000, _ => of_each(7))
  if flagged.any(load => load.ticket <= 150_000) { panic("an early load is flagged") }
}

// Each species runs out at a place of its own, from the first load to none, and entries go on.
fn flag_loads_from_every_place(mill: Mill) {
  first = 200_001
  fitting = Map.of_pairs([("pine", 0), ("fir", 1), ("oak", 4), ("ash", 9), ("elm", 10)])  // blocks
  allowed: Volumes = Map.of(all_species, species => {
    (copy species, Volume(7 * block_size * (fitting.get(species) else 0) + 3))
  })

  mill.fill("G", allowed, first)
  for (only_overruns, busy_from) in [(false, first), (true, first + 1)] {
    check_flags(mill.list("G", only_overruns, busy_from), load_count, ticket => {
      var flags = Volumes()
      for species, blocks in fitting {
        place = ticket - first - blocks * block_size
        if place >= 0 {
          flags[species] = if place == 0 { 4 } else { 7 }
        }
      }

      flags
    })
  }
}

fn main() {
  server = start()
  mill = Mill { forester: add_user("forester"), scaler: add_user("scaler") }
  _ = add_user("crew")
  flag_the_first_load(mill)
  flag_half_of_the_loads(mill)
  flag_loads_from_every_place(mill)
  kill(server)

  restarted = start()
  check_last_half(mill)
  stop(restarted)
}
