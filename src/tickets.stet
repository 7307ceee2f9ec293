// Numbered tickets. Numbers are unique across permits, so a number alone tells a mill the permit.
import error
import server/saved_state { Tx }
import ./handovers { Handover }
import ./permits
import ./state { State }
import ./users { Decision, Role, Stamp }
import ./values { Id, Name, ReadableReason }

pub type Number = Int where 1 <= it <= 999_999_999_999

// Other writers wait while a range is saved, or while a permit's tickets are checked.
const max_range_size = 10_000
const max_tickets_per_permit = 100_000

pub data Ticket {
  permit: Id,
  crew: Name,  // the one that has it now
  issued: Stamp,
  voided: Decision? = none,
  handovers: List<Handover> = [],  // oldest first
}

pub type Status = unused | in_transit | measured | voided | voided_but_used | duplicated

// The loads that are on a number, leaving out canceled ones.
pub fn load_ids(state: State, number: Int) -> List<Text> {
  state.loads.all_with_key(it => it.ticket, number).keys()
}

// The crew that has a load's ticket.
pub fn crew_on(state: State, number: Int) -> Name {
  claim state.tickets.row(number)?.crew == result

  state.tickets.read(number, ticket => ticket.crew) else panic("a load is on an issued ticket")
}

pub fn status(state: State, number: Int, ticket: Ticket) -> Status {
  claim (result == :duplicated) == is_on_two_loads(state, number)
  claim if result != :duplicated {
    (result is :unused | :voided) == not is_on_a_load(state, number)
      and (result is :voided | :voided_but_used) == (ticket.voided is not none)
      and (result == :measured) == (ticket.voided is none and is_measured(state, number))
  }

  ids = load_ids(state, number)
  is_voided = ticket.voided is not none
  if ids.is_empty() {
    return if is_voided { :voided } else { :unused }
  }

  if ids.size > 1 { return :duplicated }
  if is_voided { return :voided_but_used }

  // Settling asks this of every ticket, and `get` would copy all of the load's revisions.
  revisions = state.loads.read(ids[0], load => load.measurements.size)
    else panic("the index has only stored loads")
  if revisions == 0 { :in_transit } else { :measured }
}

// A crew has a slip, rates and advances on a permit only if it has ever had a ticket there, even
// one that's void or that it has handed over.
pub fn check_has_held(state: State, permit: Str, crew: Str) {
  claim succeeds == has_held(state, permit, crew)

  if state.tickets.count_by(it => it.holder, (permit, crew)) == 0 { fail error.not_found() }
}

pub fn on_permit(state: State, permit: Str, number: Int) -> Ticket {
  if state.tickets.get(number) is some(ticket) and ticket.permit == permit { return ticket }
  fail error.new(422, "Ticket {number} wasn't issued on this permit.", code: "unknown_ticket")
}

pub fn check_range(first: Number, last: Number) {
  if not (first <= last < first + max_range_size) {
    fail error.bad_request("first to last must cover 1 to 10,000 numbers.", code: "bad_range")
  }
}

// Issues the numbers from `first` to `last`, inclusive.
pub fn issue(edit state: State, tx: Tx, permit: Id, crew: Name, first: Number, last: Number) {
  claim if succeeds {
    every number: Int {
      if first <= number <= last {
        state.tickets.row(number) is some(ticket)
          and ticket == Ticket { permit, crew, issued: ticket.issued }
      } else {
        state.tickets.row(number) == (old state).tickets.row(number)
      }
    }
  }

  issued = users.act_as(tx, :forester)
  check_range(first, last)
  permits.check_open(state, permit)
  users.check_crew(state, crew)
  if state.tickets.count_by(it => it.permit, permit) + last - first + 1 > max_tickets_per_permit {
    fail error.conflict("A permit can have 100,000 tickets at most.", code: "too_many_tickets")
  }

  for number in first..last + 1 {
    if state.tickets.has(number) {
      fail error.conflict("Ticket {number} has already been issued.", code: "already_issued")
    }

    state.tickets.insert(number, Ticket { permit, crew, issued })
  }
}

// Voids all of the numbers from `first` to `last`, or none. One that's already void keeps its
// first reason, so a resend changes nothing.
pub fn void(
  edit state: State,
  tx: Tx,
  permit: Id,
  first: Number,
  last: Number,
  reason: ReadableReason,
) {
  claim if succeeds {
    every number: Int {
      if first <= number <= last and (old state).tickets.row(number)?.voided is none {
        state.tickets.row(number) is some(ticket)
          and ticket.permit == permit
          and ticket.voided?.reason == reason
          and not is_on_a_load(old state, number)
      } else {
        state.tickets.row(number) == (old state).tickets.row(number)
      }
    }
  }

  decision = Decision { reason, decided: users.act_as(tx, :forester) }
  check_range(first, last)
  _ = error.found(state.permits.get(permit))
  for number in first..last + 1 {
    var ticket = on_permit(state, permit, number)
    if ticket.voided is not none { continue }
    permits.check_open(state, permit)
    if state.loads.count_by(it => it.ticket, number) > 0 {
      fail error.conflict("Ticket {number} is on a load.", code: "ticket_in_use")
    }

    ticket.voided = decision
    state.tickets.put(number, ticket)
  }
}

// ## What the claims say
// They're about all of the stored loads, so they check the index too.

spec fn carries(state: State, id: Str, number: Int) -> Bool {
  state.loads.row(id) is some(load) and load.ticket == number and load.canceled is none
}

pub spec fn is_on_a_load(state: State, number: Int) -> Bool {
  any id: Text { carries(state, id, number) }
}

pub spec fn is_on_two_loads(state: State, number: Int) -> Bool {
  any one: Text, other: Text {
    one != other and carries(state, one, number) and carries(state, other, number)
  }
}

pub spec fn is_measured(state: State, number: Int) -> Bool {
  any id: Text {
    carries(state, id, number) and state.loads.row(id) is some(load) and load.measurements.size > 0
  }
}

pub spec fn has_held(state: State, permit: Str, crew: Str) -> Bool {
  any number: Int {
    state.tickets.row(number) is some(ticket) and ticket.permit == permit and has_had(ticket, crew)
  }
}

pub spec fn has_had(ticket: Ticket, crew: Str) -> Bool {
  ticket.crew == crew or any handover in ticket.handovers { handover.from == crew }
}
