// A forester, a scaler and a crew on the built server, and the requests that the scripts share.
import json { Json }
import web
import ./built_server { add_user, call, send }

pub const block_size = 10_000

pub type Volume = Decimal(3)
pub type Volumes = Map<Text, Volume>

// The most species that a permit or a load may have, with the longest names.
pub fn every_species(amount: Int) -> Volumes {
  var volumes = Volumes()
  for i in 1..50 { volumes["{i}".pad_start(64, 'x')] = Volume(amount) }
  volumes["pine"] = Volume(amount)
  volumes
}

pub data Mill { forester: web.Client, scaler: web.Client, crew: web.Client, crew_name: Text }

pub fn open_mill(forester_name: Str = "fay", crew_name: Str = "cal") -> Mill {
  Mill {
    forester: add_user(forester_name, "forester"),
    scaler: add_user("sam", "scaler"),
    crew: add_user(crew_name, "crew"),
    crew_name,
  }
}

// Sets up a permit, and issues these tickets on it to the crew.
pub fn Mill.open_permit(self, permit: Str, allowed: Volumes, first: Int, last: Int) {
  terms = json.object().put("id", permit).put("allowed", allowed).finish()
  _ = call(@forester, "POST", "/permits", terms, 201)
  for low in first..=last by block_size {
    @issue(permit, @crew_name, low, min(low + block_size - 1, last))
  }
}

pub fn Mill.issue(self, permit: Str, crew: Str, first: Int, last: Int, status: Int = 201) {
  block = json.object().put("crew", crew).put("first", first).put("last", last).finish()
  _ = call(@forester, "POST", "/permits/{permit}/blocks", block, status)
}

// The reason is the longest that a void may have.
pub fn Mill.void(self, permit: Str, first: Int, last: Int) {
  voiding = json.object().put("first", first).put("last", last).put("reason", "🌲".repeat(500))
  _ = call(@forester, "POST", "/permits/{permit}/voids", voiding.finish(), 204)
}

pub fn Mill.try_scale(
  self,
  load: Str,
  ticket: Int,
  volumes: Volumes,
  revision: Int = 1,
) -> web.Response {
  entry = json.object().put("ticket", ticket).put("revision", revision).put("volumes", volumes)
  send(@scaler, "PUT", "/loads/{load}/scale", entry.finish())
}

pub fn Mill.scale(self, load: Str, ticket: Int, volumes: Volumes, revision: Int = 1) {
  status = @try_scale(load, ticket, volumes, revision).status
  if status != 201 { panic("an entry got {status}") }
}

// The body of the forester's reply.
pub fn Mill.read(self, path: Url) -> List<u8> {
  reply = send(@forester, "GET", path, "")
  if reply.status != 200 { panic("a read got {reply.status}") }
  reply.body
}

pub fn Mill.statement(self, permit: Str) -> json.Doc {
  json.parse(@read("/permits/{permit}/statement"))
}

pub data Listed is Json { id: Text, ticket: Int, overrun: Volumes }
data Page is Json { items: List<Listed>, next: Text? }

pub fn Mill.list(self, permit: Str, only_overruns: Bool) -> List<Listed> {
  @list_with(permit, only_overruns, _ => {})
}

// `before_page` is given the number of loads so far.
pub fn Mill.list_with(
  self,
  permit: Str,
  only_overruns: Bool,
  before_page: fn(Int),
) -> List<Listed> {
  var loads = List<Listed>(), cursor = ""
  loop {
    before_page(loads.size)
    path: Url = "/permits/{permit}/loads?only_overruns={only_overruns}&from={cursor}"
    page = json.decode<Page>(@read(path))
    loads.append(page.items)
    cursor = page.next else return loads
  }
}
