const icons = 0
const styles = 1
const pages = 2

// Each message gets a sweep of its own and then an empty one, so that their order is certain.
fn Board.hear_in_order(edit self, messages: [(BuilderId, Message)]) {
  for (id, message) in messages {
    _ = @hear(id, message)
    @end_sweep()
    @end_sweep()
  }
}

fn settled_chain() -> Board {
  var board = Board.new([[], [icons], [styles]])
  for id in 0..3 {
    expect board.standings()[id] == :ready
    board.launch(id)
    board.hear_in_order([(id, :start), (id, :success)])
  }

  expect board.is_settled()
  board
}

test "one builder's finish makes those after it stale" {
  var board = settled_chain()
  board.hear_in_order([(icons, :start)])
  expect board.standings() == [:building, :waiting, :waiting]
  board.hear_in_order([(icons, :success)])
  expect board.standings() == [:current, :behind, :waiting]
  board.hear_in_order([(styles, :start), (styles, :success), (pages, :start), (pages, :success)])
  expect board.is_settled()
}

test "a build that began before its input finished isn't current" {
  var board = settled_chain()
  board.hear_in_order([(styles, :start), (pages, :start), (styles, :success), (pages, :success)])
  expect board.standings() == [:current, :current, :behind]
}

test "a start only counts if a whole sweep lies between it and the input's finish" {
  var board = settled_chain()
  sweeps = each(0..4)
  board.hear_in_order([(styles, :start)])
  _ = board.hear(styles, :success)
  for _ in 0..sweeps { board.end_sweep() }
  board.hear_in_order([(pages, :start), (pages, :success)])
  expect board.is_settled() == (sweeps >= 2)
}

test "a start only counts if a whole sweep lies between it and a change to a source" {
  var board = settled_chain()
  sweeps = each(0..4)
  board.note_source_change(pages)
  for _ in 0..sweeps { board.end_sweep() }
  board.hear_in_order([(pages, :start), (pages, :success)])
  expect board.is_settled() == (sweeps >= 2)
}

test "a launch makes up for a change that was found before it, but not for one just after" {
  var board = settled_chain()
  is_changed_again = each(false, true)
  board.note_source_change(pages)
  board.end_sweep()
  board.launch(pages)
  if is_changed_again { board.note_source_change(pages) }
  board.hear_in_order([(pages, :start), (pages, :success)])
  expect board.is_settled() != is_changed_again
}

test "an error stands until the next start" {
  var board = settled_chain()
  board.hear_in_order([(pages, :start), (pages, :error), (pages, :success)])
  expect board.standings()[pages] == :failed
  board.hear_in_order([(pages, :start), (pages, :success)])
  expect board.is_settled()
}

test "a dead builder holds up those after it" {
  var board = settled_chain()
  board.mark_dead(styles)
  expect board.standings() == [:current, :dead, :waiting]
}

// Styles and pages each rebuild once. Their four messages are written in any order, at any points
// between the reads of their pipes, which a sweep may read in either order.
test "however writes and reads interleave, a settled site was really built in order" {
  var board = settled_chain()
  var unwritten: List<List<Message>> = [[], [:start, :success], [:start, :success]]
  var pipes: List<List<Message>> = [[], [], []]
  var written = List<(Int, Message)>(), reads = 0
  order: [BuilderId; 2] = each([styles, pages], [pages, styles])
  for step in 0..4 {
    writer = each(styles, pages)
    if unwritten[writer].is_empty() { return }
    message = unwritten[writer].remove(0)
    pipes[writer].push(message)
    written.push((writer, message))
    read_count = if step == 3 { 2 } else { each(0..6) }
    for _ in 0..read_count {
      id = order[reads % 2]
      for heard in replace(edit pipes[id], []) { _ = board.hear(id, heard) }
      reads += 1
      if reads % 2 == 0 { board.end_sweep() }
    }
  }

  if board.is_settled() {
    expect written == [(styles, :start), (styles, :success), (pages, :start), (pages, :success)]
  }
}
