// Toy builders that react to each other, to nudges and to restarts, wired up in any way.
import ./board { BuilderId, Message }
import ./config
import ./fixtures { builder, config_text }
import ./site { Site }

// Time moves in steps of this length. A toy notices a change within `quiet`, which is five of them.
const step = 100ms

type Delay = Int where 1 <= it <= 4
type Length = Int where 1 <= it <= 15

data Habits {
  consumes: [Bool; 3],        // Which of the builders before it are declared as its inputs.
  watches_output: [Bool; 3],  // Whose builds set it off.
  watches_nudge: [Bool; 3],   // Whose nudges set it off.
  has_nudge: Bool,
  restarts: Bool,         // Whether it has `restart_when_behind`.
  abandons_builds: Bool,  // Otherwise it finishes one before it starts the next.
  delay: Delay,
  length: Length,
}

data Toy { habits: Habits, starts_at: Int? = none, ends_at: Int? = none }

type World { site: Site, toys: List<Toy>, began_at: MonotonicTime, steps: Int = 0 }

// Everything has been built in order.
fn World.new(all_habits: [Habits]) -> World {
  var builders = List<Text>()
  for id, habits in all_habits {
    inputs = List.filled_by(id, input => input).filter(input => habits.consumes[input])
    setting = "\"restart_when_behind\": {habits.restarts},"
    builders.push(builder("b{id}", inputs.map(input => "b{input}"), setting))
  }

  began_at = Clock.monotonic()
  var world = World {
    site: Site(config.parse(config_text(builders)), began_at),
    toys: all_habits.map(habits => Toy { habits }),
    began_at,
  }

  for id in 0..all_habits.size {
    expect world.site.name(id) == "b{id}"
    world.site.launch(id, began_at)
    world.say(id, :success)
    world.site.end_sweep()
  }

  world
}

fn World.now(self) -> MonotonicTime { @began_at + step * @steps }

fn World.say(edit self, id: BuilderId, message: Message) { @site.hear(id, message, "", @now()) }

fn World.set_off(edit self, is_watching: fn(Habits) -> Bool) {
  for edit toy in @toys {
    if is_watching(toy.habits) and toy.starts_at is none {
      toy.starts_at = @steps + toy.habits.delay
    }
  }
}

// Each step is one sweep, so a toy that reacts in the very next is too close to count as later.
fn World.advance(edit self) {
  @steps += 1
  for id in 0..@toys.size {
    if @toys[id].ends_at == @steps {
      @toys[id].ends_at = none
      @say(id, :success)
      @set_off(habits => habits.watches_output[id])
    }

    if @site.board.builders[id].phase == :unlaunched { continue }

    toy = @toys[id]
    is_free = toy.ends_at is none or toy.habits.abandons_builds
    if is_free and toy.starts_at is some(due) and due <= @steps {
      @toys[id] = Toy { ..toy, starts_at: none, ends_at: @steps + toy.habits.length }
      @say(id, :start)
    }
  }

  @site.end_sweep()
  for id, standing in @site.board.standings() {
    if standing == :ready { @launch(id) }
    if @toys[id].habits.has_nudge and @site.try_nudge(id, standing, @now()) {
      @site.end_nudge(id, @now())
      @set_off(habits => habits.watches_nudge[id])
    }
  }

  while @site.try_restart(@now()) is some(id) { @toys[id].starts_at = none }
}

// It builds without printing a start.
fn World.launch(edit self, id: BuilderId) {
  @site.launch(id, @now())
  habits = @toys[id].habits
  @toys[id] = Toy { habits, ends_at: @steps + habits.length }
}

// A toy may take longer than `quiet` to notice a change to its sources, but not `patience`.
type SlowDelay = Int where 2 <= it <= 30

data Writer { delay: SlowDelay, length: Length, has_nudge: Bool, needs_restart: Bool }
type Ring = List<Writer> where 1 <= it.size <= 3

test "builders that each write the next one's sources are found to be in a loop" (ring: Ring) {
  var all_habits = List<Habits>()
  for id, writer in ring {
    var watches_output = [false; 3]
    watches_output[(id + ring.size - 1) % ring.size] = not writer.needs_restart
    all_habits.push(Habits {
      consumes: [false; 3],
      watches_output,
      watches_nudge: [false; 3],
      has_nudge: writer.has_nudge,
      restarts: writer.needs_restart,
      abandons_builds: false,
      delay: 1,
      length: writer.length,
    })
  }

  var world = World(all_habits)
  world.toys[0].starts_at = 1
  while world.site.verdict(world.began_at, world.now()) == :pending {
    expect world.now() - world.began_at < 10m
    for id in 0..ring.size {
      if world.toys[id].ends_at == world.steps + 1 {
        world.site.note_source_change((id + 1) % ring.size, "gen.css", false, world.now())
      }
    }

    were_idle = world.toys.map(toy => toy.starts_at is none)
    world.advance()
    for id, writer in ring {
      if were_idle[id] and world.toys[id].starts_at is not none {
        world.toys[id].starts_at = world.steps + writer.delay
      }
    }
  }

  expect world.site.retriggers.find_loop(world.now())?.size == ring.size
}

// Sets off a toy, and returns once a waiting command would have its answer.
fn World.save_and_wait(edit self, id: BuilderId) {
  @toys[id].starts_at = 1
  while @site.verdict(@began_at, @now()) == :pending {
    expect @now() - @began_at < 10m
    @advance()
  }
}

test "after one save, a waiting command gets an answer, whatever sets off what" (
  all_habits: [Habits; 3],
) {
  var world = World(all_habits)
  world.save_and_wait(each(0..3))
}

test "a loop is followed through a builder that starts too soon to count, and is restarted" {
  idle = Habits {
    consumes: [false; 3],
    watches_output: [false; 3],
    watches_nudge: [false; 3],
    has_nudge: false,
    restarts: false,
    abandons_builds: false,
    delay: 1,
    length: 1,
  }

  first = [true, false, false]
  var world = World([
    Habits { ..idle, watches_nudge: [false, false, true] },
    Habits { ..idle, consumes: first, watches_output: first, restarts: true },
    Habits { ..idle, consumes: [false, true, false], has_nudge: true },
  ])
  world.save_and_wait(0)
  expect world.site.retriggers.find_loop(world.now()) == [0, 1, 2]
}
