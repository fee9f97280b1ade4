// Runs commands on the office one at a time, and saves each before it's answered.
import bytes { Bytes }
import error
import server/state_machine
import ./clusters { Cluster, NewAddresses }
import ./names { ClusterId, Enumerator }
import ./office { Handout, Office }
import ./refusal { Refusal }

type Command = load(cluster: ClusterId, listed: NewAddresses) | hand_out(to: Enumerator)

Command is Bytes

type Answer = loaded | handed_out(Handout?)
type Query = cluster(ClusterId)
type Found = cluster(Cluster?)

pub shared port Engine = state_machine.Machine<Office, Command, Query, Answer, Refusal, Found>

fn apply(edit office: Office, command: Command) -> Answer {
  match command {
    :load(cluster, listed) => {
      office.load(cluster, listed)
      :loaded
    }
    :hand_out(name) => :handed_out(office.hand_out(name))
  }
}

fn find(office: Office, query: Query) -> Found {
  match query {
    :cluster(id) => :cluster(office.cluster(id))
  }
}

// Loads the office from `folder`, and runs commands for as long as `serve` runs.
pub fn run(folder: Path, serve: concurrent fn() fails error.Error) {
  state_machine.run(Engine, folder, Office.new, execute: apply, look_up: find, serve: serve)
}

// ## Office's methods, as a connection calls them

pub fn load(cluster: ClusterId, listed: NewAddresses) {
  :loaded = state_machine.execute(Engine, :load(cluster, listed)) else mismatched()
}

pub fn hand_out(name: Enumerator) -> Handout? {
  :handed_out(handout) = state_machine.execute(Engine, :hand_out(name)) else mismatched()
  handout
}

pub fn cluster(id: ClusterId) -> Cluster? {
  :cluster(found) = state_machine.look_up(Engine, :cluster(id)) else mismatched()
  found
}

fn mismatched() -> never { panic("each command and query has its own kind of answer") }
