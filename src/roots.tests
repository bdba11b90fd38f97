import ./log
import ./samples { Row, night_of }
import ./town

fn expect_sound_board(night: Log, half_width: F64) {
  board = build_board(night, half_width)
  labels = board.jacks.map(jack => jack.name.area())
  expect board.jacks.map(jack => jack.name.text) == night.names
  for at, label in labels { expect not labels[..at].any(other => other.overlaps(label)) }

  sockets = board.ends.flat_map(((plug, eyelet)) => [plug, eyelet])
  for at, socket in sockets {
    expect sockets[..at].all(other => (other - socket).length() > 8.0)
  }

  for id, call in night.calls {
    crown = Knot { at: point((half_width - 50.0) * F64(id % 3 - 1), 0.0), slope: 0.1 }
    route = board.route(id, crown)
    halfway = List.filled_by(route.size - 1, at => route[at].mix(route[at + 1], 0.5))
    expect board.jacks[call.caller].sockets.has(route[0])
    expect board.jacks[call.callee].sockets.any(
      socket => halfway.any(at => (at - socket).length() < 0.001)
    )
    expect route.last() == crown.at
    expect route.all(
      at => at.y >= 0.0 and at.x.abs() <= half_width * rim(at.y - 5.0, board.depth) + 0.001
    )
  }
}

test "each cord runs from its caller to its callee, and stays in the bowl" (rows: List<Row>) {
  expect_sound_board(night_of(rows), each(300.0, 2000.0))
}

test "a crowded board has a socket for every end, and room for every name" {
  expect_sound_board(log.read(town.invent_log(1, each(90, 600))), 900.0)
}
