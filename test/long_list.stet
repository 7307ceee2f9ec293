// Pages through the loads of the largest permits once they're overrun, and times that.
import tasks
import ./built_server { kill, start, stop }
import ./mill { Listed, Mill, Volume, Volumes, block_size, open_mill }

const load_count = 100_000
const senders = 100
const time_limit = 10s
const all_species: List<Text> = ["pine", "fir", "oak", "ash", "elm"]

fn of_each(volume: Volume) -> Volumes { Map.of(all_species, species => (copy species, volume)) }

// A list goes by id, so these are in a very different order from the tickets.
fn id_on(ticket: Int) -> Text { "L{ticket * 7_919 % 1_000_003}" }

// Each ticket from `first` on gets a load with 7 of each species. That ticket's is measured first,
// and each block's before the next block's.
fn fill(mill: Mill, permit: Str, allowed: Volumes, first: Int) {
  mill.open_permit(permit, allowed, first, first + load_count - 1)
  for low in first..first + load_count by block_size {
    mill.scale(id_on(low), low, of_each(7))
    _ = tasks.map_index(senders, sender => {
      for ticket in low + 1 + sender..low + block_size by senders {
        mill.scale(id_on(ticket), ticket, of_each(7))
      }
    })
  }
}

// If there's a `busy_from`, a load from that ticket on is corrected before each page, to the
// volumes that it had. The corrections aren't timed.
fn list_in_time(
  mill: Mill,
  permit: Str,
  only_overruns: Bool,
  busy_from: Int? = none,
) -> List<Listed> {
  var deadline = Clock.monotonic() + time_limit
  loads = mill.list_with(permit, only_overruns, count => {
    paused = Clock.monotonic()
    if paused >= deadline {
      panic("only {count} of {permit}'s loads were listed in time")
    }

    if busy_from is some(first) {
      mill.scale(id_on(first + count), first + count, of_each(7), revision: 2)
      deadline += Clock.monotonic() - paused
    }
  })

  if Clock.monotonic() >= deadline { panic("{permit}'s last page wasn't listed in time") }
  ids = loads.map(load => load.id)
  if not ids.is_sorted() or Set.of(ids).size != ids.size { panic("the loads are out of order") }
  loads
}

fn check_flags(loads: [Listed], count: Int, flags_on: fn(Int) -> Volumes) {
  if loads.size != count { panic("{loads.size} loads were listed, and not {count}") }
  for load in loads {
    if load.overrun != flags_on(load.ticket) { panic("{load.id} has the wrong flags") }
  }
}

fn flag_the_first_load(mill: Mill) {
  fill(mill, "E", of_each(1_000_000), first: 1)
  var corrected = of_each(7)
  corrected["larch"] = 1
  mill.scale(id_on(1), 1, corrected, revision: 2)

  larch: Volumes = Map.of_pairs([("larch", 1)])
  check_flags(list_in_time(mill, "E", false), load_count, ticket => if ticket == 1 {
    larch
  } else {
    Map()
  })
}

fn flag_half_of_the_loads(mill: Mill) {
  fill(mill, "F", of_each(350_000), first: 100_001)
  check_last_half(mill)
  check_flags(list_in_time(mill, "F", false), load_count, ticket => if ticket > 150_000 {
    of_each(7)
  } else {
    Map()
  })
}

fn check_last_half(mill: Mill) {
  flagged = list_in_time(mill, "F", true)
  check_flags(flagged, 50_000, _ => of_each(7))
  if flagged.any(load => load.ticket <= 150_000) { panic("an early load is flagged") }
}

// Each species runs out at a place of its own, from the first load to none, and entries go on.
fn flag_loads_from_every_place(mill: Mill) {
  first = 200_001
  fitting = Map.of_pairs([("pine", 0), ("fir", 1), ("oak", 4), ("ash", 9), ("elm", 10)])  // blocks
  allowed: Volumes = Map.of(all_species, species => {
    (copy species, Volume(7 * block_size * (fitting.get(species) else 0) + 3))
  })

  fill(mill, "G", allowed, first)
  for (only_overruns, busy_from) in [(false, first), (true, first + 1)] {
    check_flags(list_in_time(mill, "G", only_overruns, busy_from), load_count, ticket => {
      var flags = Volumes()
      for species, blocks in fitting {
        place = ticket - first - blocks * block_size
        if place >= 0 {
          flags[species] = if place == 0 { 4 } else { 7 }
        }
      }

      flags
    })
  }
}

fn main() {
  server = start()
  mill = open_mill()
  flag_the_first_load(mill)
  flag_half_of_the_loads(mill)
  flag_loads_from_every_place(mill)
  kill(server)

  restarted = start()
  check_last_half(mill)
  stop(restarted)
}
