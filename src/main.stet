// SENDER_KEY=… PRODUCER_KEY=… studio --listen HOST:PORT [--data FOLDER]
//
// Receives a rough live recording over UDP, and then collects the rest of it until it's exact.
// PROTOCOL.md describes the datagrams.

// A panic could end the server in the middle of a take.
must only panic explicitly

import cli
import error
import net
import serving
import system
import tasks
import server/saved_state
import server/saved_state_disk
import ./announcer
import ./damage
import ./envelope { Keyring }
import ./requests
import ./saving
import ./server
import ./state { database }

// These three say what their changes may do, so a fourth way to save would need claims of its own.
claim never uses saved_state.Database.change except [
  saving.save_batch,
  requests.save_command,
  damage.save_readable,
]

// Each has one caller, so there's no way round the checks of who is asking.
claim never uses requests.save_command except [requests.Responder.carry_out]
claim never uses saving.save_batch except [saving.save_from]

// Nothing is sent but the answers to requests, and nothing else announces a passage.
claim never uses Udp.reply except [server.answer]
claim never uses Udp.send
claim never uses Console except [serve_until_stopped, announcer.announce_finished, cli.read]

data Options is cli.Cli {
  listen: net.Address,  // where the sender and the producer send their datagrams
  data: cli.File?,      // the folder that holds the recordings (data by default)
}

fn serve_until_stopped(address: net.Address, keyring: Keyring) {
  socket = net.listen_udp(address.host, address.port)
  Console.line("listening on {address.line_with_port(Int(address.port))}")
  was_told_to_stop = tasks.cancel_when(
    () => {
      server.serve(socket, keyring)
      tasks.is_canceled()
    },
    () => { _ = Signal.wait_for_term() },
  )
  if not was_told_to_stop { fail error.other("the socket failed") }
}

fn main() {
  system.private_file_modes()  // so that this machine's other users can't read the recordings
  options = cli.read<Options>("studio")
  keyring = Keyring.from_settings()
  folder: Path = options.data?.path() else "data"
  _serving = serving.begin()
  with saved_state.Store = saved_state_disk.open_in(database, folder) {
    database.upkeep().run(() => serve_until_stopped(options.listen, keyring))
  }
}
