// Runs commands on the office one at a time, and saves each before it's answered.
import bytes { Bytes }
import error
import server/state_machine
import ./clusters { NewAddresses }
import ./names { ClusterId }
import ./office { Office }
import ./refusal { Refusal }

pub type Command = load(cluster: ClusterId, listed: NewAddresses)

pub Command is Bytes

pub type Answer = loaded

pub shared port Engine = state_machine.Machine<Office, Command, (), Answer, Refusal, ()>

fn apply(edit office: Office, command: Command) -> Answer {
  match command {
    :load(cluster, listed) => {
      office.load(cluster, listed)
      :loaded
    }
  }
}

// Loads the office from `folder`, and runs commands for as long as `serve` runs.
pub fn run(folder: Path, serve: concurrent fn() fails error.Error) {
  state_machine.run(Engine, folder, Office.new, execute: apply, look_up: (_, _) => (), serve: serve)
}

pub fn execute(take command: Command) -> Answer { state_machine.execute(Engine, command) }
