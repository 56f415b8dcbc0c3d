// Reads and writes a connection's lines, within the limits on their size.
import server/listener

const max_line_size = 4_096

// A client may send this many bytes more while it isn't reading its replies.
const max_read_ahead = 32 << 20

pub fn read_line(edit connection: listener.Connection) -> List<u8> {
  connection.read_line(max_line_size)
}

// Whether the next line has all arrived, and isn't too long.
pub fn has_line(connection: listener.Connection) -> Bool {
  connection.buffered().first_items(max_line_size + 1).has('\n')
}

// Whether `read_line` would have to wait for more, before it could return a line or refuse one.
pub fn needs_input(connection: listener.Connection) -> Bool {
  not has_line(connection) and connection.buffered_size() <= max_line_size + 1
}

pub fn send(edit connection: listener.Connection, lines: Str) {
  connection.send_while_reading(lines, max_read_ahead)
}
