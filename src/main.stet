// OFFICERS=name:token CLERKS=name:token,name:token ballot-console --listen HOST:PORT [--data DIR]
//
// Takes one union election from ballot entry to the declaration. README.md has the commands.
import cli
import net
import serving
import system
import tasks
import server/listener
import server/saved_state
import ./privacy
import ./room { Room }
import ./staff { Staff }
import ./state { database }
import ./talk
import ./turns { Turns }

data Options is cli.Cli {
  listen: net.Address,  // where clerks, the officer and observers connect
  data: cli.File?,      // the folder that holds the election (data by default)
}

fn serve(address: net.Address, staff: Staff) {
  _serving = serving.begin()
  socket = net.listen(address.host, address.port) catch e {
    Log.line("{e}")
    tasks.quit(1)
  }

  port = LocalPort.of_conn(socket) else address.port.number()
  Console.line("listening on {address.line_with_port(port)}")
  with Room = room.new(talk.options.effective_max_connections()), Turns = turns.Queue() {
    listener.serve_on(
      socket,
      talk.options,
      () => {
        room.wait_for_space()
        Net.accept(socket)
      },
      connection => talk.handle_connection(edit connection, staff),
      talk.send_goodbye,
    )
  }
}

// The exit code is 2 for a bad setting, 3 if the data is in use, 4 if it's damaged, and 1 for any
// other failure.
fn main() {
  system.private_file_modes()  // so that this machine's other users can't read the papers
  options = cli.read<Options>("ballot-console")
  staff = Staff.from_env()
  data: Path = options.data?.path() else "data"
  with saved_state.Store = database.open_in(data, saved_state.Options {}) {
    database.upkeep().run(() => serve(options.listen, staff))
  }
}
