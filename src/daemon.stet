// Opens the store and the sockets, and serves them until SIGTERM.
import net
import serving
import tasks
import server/config
import server/listener
import server/saved_state
import ./control
import ./policy { Policy }
import ./pulse { Beats, Pulse }
import ./queueing { Places, Queue }
import ./state { database }
import ./terminals
import ./timeline

pub fn serve(folder: Path, control_socket: Path, terminal_socket: Path, policy: Policy) {
  run = timeline.new_run()

  // The store locks its folder, so a second daemon stops here, before it touches any socket.
  with saved_state.Store = database.open_in(folder), Queue = Places(), Pulse = Beats() {
    // Terminals run as other users, and can do nothing without a student's code.
    config.any_socket_world_access(terminal_socket)
    database.upkeep().run(() => {
      _serving = serving.begin()
      _ = tasks.all(
        () => serve_supervisor(control_socket, policy, run),
        () => serve_terminals(terminal_socket, run),
      )
    })
  }
}

fn serve_supervisor(path: Path, policy: Policy, run: Int) {
  socket = net.listen_at(path)
  Log.line("ready for the supervisor")
  listener.serve_on(
    socket,
    control.options,
    () => queueing.accept(socket),
    connection => control.handle_connection(edit connection, policy, run),
    (_, _) => {},
  )
}

fn serve_terminals(path: Path, run: Int) {
  socket = net.listen_at(path)
  Log.line("ready for terminals")
  listener.serve_on(
    socket,
    terminals.options,
    () => queueing.accept(socket),
    connection => terminals.handle_connection(edit connection, run),
    terminals.send_goodbye,
    background: () => pulse.keep_time(run),
  )
}
