// Runs commands on the office one at a time, and saves each before it's answered.
import bytes { Bytes }
import error
import server/state_machine
import ./addresses { Address, Attempt }
import ./clusters { Cluster, NewAddresses, Place }
import ./names { AddressId, ClusterId, Enumerator }
import ./office { Handout, Office }
import ./refusal { Refusal }

type Command =
  | load(cluster: ClusterId, listed: NewAddresses)
  | hand_out(to: Enumerator)
  | report(address: AddressId, attempt: Attempt)
  | take_back(cluster: ClusterId, from: Enumerator)

Command is Bytes

type Answer = loaded | handed_out(Handout?) | reported(Address) | taken_back(Place)
type Query = cluster(ClusterId) | address(AddressId)
type Found = cluster(Cluster?) | address(Address?)

pub shared port Engine = state_machine.Machine<Office, Command, Query, Answer, Refusal, Found>

fn apply(edit office: Office, command: Command) -> Answer {
  match command {
    :load(cluster, listed) => {
      office.load(cluster, listed)
      :loaded
    }
    :hand_out(name) => :handed_out(office.hand_out(name))
    :report(id, attempt) => :reported(office.report(id, attempt))
    :take_back(id, from) => :taken_back(office.take_back(id, from))
  }
}

fn find(office: Office, query: Query) -> Found {
  match query {
    :cluster(id) => :cluster(office.cluster(id))
    :address(id) => :address(office.address(id))
  }
}

// Loads the office from `folder`, and runs commands for as long as `serve` runs.
pub fn run(folder: Path, serve: concurrent fn() fails error.Error) {
  state_machine.run(Engine, folder, Office.new, execute: apply, look_up: find, serve: serve)
}

// ## Office's methods, as a connection calls them

pub fn load(cluster: ClusterId, listed: NewAddresses) {
  :loaded = state_machine.execute(Engine, :load(cluster, listed)) else mismatched()
}

pub fn hand_out(name: Enumerator) -> Handout? {
  :handed_out(handout) = state_machine.execute(Engine, :hand_out(name)) else mismatched()
  handout
}

pub fn report(id: AddressId, attempt: Attempt) -> Address {
  :reported(updated) = state_machine.execute(Engine, :report(id, attempt)) else mismatched()
  updated
}

pub fn take_back(id: ClusterId, from: Enumerator) -> Place {
  :taken_back(place) = state_machine.execute(Engine, :take_back(id, from)) else mismatched()
  place
}

pub fn cluster(id: ClusterId) -> Cluster? {
  :cluster(found) = state_machine.look_up(Engine, :cluster(id)) else mismatched()
  found
}

pub fn address(id: AddressId) -> Address? {
  :address(found) = state_machine.look_up(Engine, :address(id)) else mismatched()
  found
}

fn mismatched() -> never { panic("each command and query has its own kind of answer") }
