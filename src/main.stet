// SUPERVISORS=name:token,… ENUMERATORS=name:token,… followup --listen HOST:PORT [--data DIR]
//
// Hands clusters of nonresponding addresses to census enumerators. README.md has the protocol.
import cli
import net
import system
import server/config
import server/listener
import server/state_machine
import ./engine { Engine }
import ./line { Line }
import ./staff { Staff }
import ./talk

data Options is cli.Cli {
  listen: net.Address,  // where handhelds and supervisors connect
  data: cli.File?,      // the folder that holds the office's records (data by default)
}

fn serve(address: net.Address, roster: Staff) {
  has_listened = listener.serve(
    address.host,
    address.port,
    talk.options,
    port => Console.line("listening on {address.line_with_port(port)}"),
    connection => talk.handle_connection(edit connection, roster),
    talk.send_goodbye,
    background: line.follow_queue,
  )
  if not has_listened { fail config.exit_error(1, "couldn't listen") }
}

fn main() {
  system.private_file_modes()  // so that this machine's other users can't read what it saves
  options = cli.read<Options>("followup")
  folder: Path = options.data?.path() else "data"
  roster = staff.from_env()
  with Engine = state_machine.new(), Line = line.new() {
    engine.run(folder, () => serve(options.listen, roster))
  }
}
