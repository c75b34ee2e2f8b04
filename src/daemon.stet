// Opens the store and the sockets, and serves them until SIGTERM.
import net
import tasks
import server/listener
import server/saved_state
import ./control
import ./state { database }
import ./timeline

pub fn serve(folder: Path, control_socket: Path) {
  run = timeline.new_run()

  // The store locks its folder, so a second daemon stops here, before it touches any socket.
  with saved_state.Store = database.open_in(folder) {
    database.upkeep().run(() => serve_supervisor(control_socket, run))
  }
}

fn serve_supervisor(socket: Path, run: Int) {
  has_listened = listener.serve(
    net.socket_at(socket),
    0,
    control.options,
    _ => Log.line("ready for the supervisor"),
    connection => control.handle_connection(edit connection, run),
    (_, _) => {},
  )
  if not has_listened { tasks.quit(1) }
}
