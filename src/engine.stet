// Runs commands on the office one at a time, and saves each before it's answered.
part legacy/commands

import bytes { Bytes }
import error
import server/state_machine
import ./addresses { Address, Attempt, DayPart }
import ./backlogs { Tally }
import ./clusters { Cluster, NewAddresses, Place }
import ./names { AddressId, ClusterId, Enumerator }
import ./office { Handout, Office, OpenCluster, Returned }
import ./refusal { Refusal }
import ./shifts { DayParts }

// A logged command has to be replayed with the result that it had. So when its rule changes, the
// old case becomes a `legacy_` one, and the new rule takes a name that has never been used.
type Command =
  | load_cluster(cluster: ClusterId, listed: NewAddresses)
  | hand_out_cluster(to: Enumerator, shift: DayParts, ahead: DayParts)
  | report_attempt(address: AddressId, attempt: Attempt)
  | return_cluster(cluster: ClusterId, from: Enumerator)
  | recall(cluster: ClusterId, from: Enumerator)
  | book(address: AddressId, part: DayPart)
  | legacy_load(cluster: ClusterId, listed: NewAddresses)
  | legacy_hand_out(to: Enumerator)
  | legacy_report(address: AddressId, attempt: Attempt)

// These are the names in the log, which can never change.
Command is Bytes {
  load_cluster as "load_or_confirm"
  hand_out_cluster as "hand_out_for_shift"
  report_attempt as "report_honoring_booking"

  // Earlier builds logged recalls under this name too, and took no reports after them.
  return_cluster as "take_back"

  legacy_load as "load"
  legacy_hand_out as "hand_out"
  legacy_report as "report"
}

type Answer =
  | loaded
  | handed_out(Handout?)
  | reported(Address)
  | returned(Returned)
  | recalled(Place)
  | booked(Address)

type Query =
  | cluster(ClusterId)
  | address(AddressId)
  | due
  | open_clusters
  | parts_with_work
  | open_handout(Enumerator, DayParts)

type Found =
  | cluster(Cluster?)
  | address(Address?)
  | due(List<(DayPart, Tally)>)
  | open_clusters(List<OpenCluster>)
  | parts_with_work(DayParts)
  | open_handout(Handout?)

pub shared port Engine = state_machine.Machine<Office, Command, Query, Answer, Refusal, Found>

fn apply(edit office: Office, command: Command) -> Answer {
  // A panic here would end the server.
  claim never panics except [office.ticket_after]

  // Nothing undoes a refused command, so it mustn't have made an edit.
  claim if fails { identical(office, old office) }

  // Only a report from an earlier build's log ends a booking before its time.
  claim before Office.legacy_end_booking(_, ended) {
    command is :legacy_report(id, _) and id == ended
  }

  match command {
    :load_cluster(cluster, listed) => {
      office.load(cluster, listed)
      :loaded
    }
    :hand_out_cluster(name, shift, ahead) => :handed_out(office.hand_out(name, shift, ahead))
    :report_attempt(id, attempt) => :reported(office.report(id, attempt))
    :return_cluster(id, from) => :returned(office.return_cluster(id, from))
    :recall(id, from) => :recalled(office.recall(id, from))
    :book(id, part) => :booked(office.book(id, part))

    // These only come from an earlier build's log.
    :legacy_load(cluster, listed) => legacy_load(edit office, cluster, listed)
    :legacy_hand_out(name) => legacy_hand_out(edit office, name)
    :legacy_report(id, attempt) => legacy_report(edit office, id, attempt)
  }
}

fn find(office: Office, query: Query) -> Found {
  claim never panics

  match query {
    :cluster(id) => :cluster(office.cluster(id))
    :address(id) => :address(office.address(id))
    :due => :due(office.due())
    :open_clusters => :open_clusters(office.open_clusters())
    :parts_with_work => :parts_with_work(office.parts_with_work())
    :open_handout(name, shift) => :open_handout(office.open_handout(name, shift))
  }
}

// Loads the office from `folder`, and runs commands for as long as `serve` runs.
pub fn run(folder: Path, serve: concurrent fn() fails error.Error) {
  state_machine.run(Engine, folder, Office.new, execute: apply, look_up: find, serve: serve)
}

// ## Office's methods, as a connection calls them

pub fn load(cluster: ClusterId, listed: NewAddresses) {
  :loaded = state_machine.execute(Engine, :load_cluster(cluster, listed)) else mismatched()
}

pub fn hand_out(name: Enumerator, shift: DayParts, ahead: DayParts) -> Handout? {
  answer = state_machine.execute(Engine, :hand_out_cluster(name, shift, ahead)) catch Refusal(_) {
    mismatched()
  }

  :handed_out(handout) = answer else mismatched()
  handout
}

pub fn report(id: AddressId, attempt: Attempt) -> Address {
  :reported(updated) = state_machine.execute(Engine, :report_attempt(id, attempt)) else mismatched()
  updated
}

pub fn return_cluster(id: ClusterId, from: Enumerator) -> Returned {
  :returned(returned) = state_machine.execute(Engine, :return_cluster(id, from)) else mismatched()
  returned
}

pub fn recall(id: ClusterId, from: Enumerator) -> Place {
  :recalled(place) = state_machine.execute(Engine, :recall(id, from)) else mismatched()
  place
}

pub fn book(id: AddressId, part: DayPart) -> Address {
  :booked(updated) = state_machine.execute(Engine, :book(id, part)) else mismatched()
  updated
}

pub fn cluster(id: ClusterId) -> Cluster? {
  :cluster(found) = state_machine.look_up(Engine, :cluster(id)) else mismatched()
  found
}

pub fn address(id: AddressId) -> Address? {
  :address(found) = state_machine.look_up(Engine, :address(id)) else mismatched()
  found
}

pub fn due() -> List<(DayPart, Tally)> {
  :due(found) = state_machine.look_up(Engine, :due) else mismatched()
  found
}

pub fn open_clusters() -> List<OpenCluster> {
  :open_clusters(found) = state_machine.look_up(Engine, :open_clusters) else mismatched()
  found
}

pub fn parts_with_work() -> DayParts {
  :parts_with_work(found) = state_machine.look_up(Engine, :parts_with_work) else mismatched()
  found
}

pub fn open_handout(name: Enumerator, shift: DayParts) -> Handout? {
  :open_handout(found) = state_machine.look_up(Engine, :open_handout(name, shift)) else mismatched()
  found
}

fn mismatched() -> never { panic("each command and query has its own kind of answer") }
