// Players who share two names come, go and come back in a cave that shifts, beside a plain model of
// their places. The model reads the ground from the file's bytes.
import io
import random
import system { FakeDisk }
import ./actions { Action }
import ./grid { Cell, Direction, entrance }
import ./ledger { Name, News }
import ./player { Player }
import ./testing/caves { cave_on_disk, create_sketch }
import ./testing/players { enter_as, kill }
import ./testing/sketches { at }

with Fs, Disk, FileInfo, FileControl = FakeDisk.new()

type Visitor { name: Name, at: Cell, player: Player? }

// `visitors` is in the order of entering, and has the dead until they're found out.
type Model { visitors: List<Visitor> = [], places: Map<Name, Cell> = Map() }

fn Model.find_out_the_dead(edit self) {
  for visitor in @visitors {
    if visitor.player is none { @places[visitor.name] = visitor.at }
  }

  @visitors.retain(visitor => visitor.player is not none)
}

fn Model.enter(edit self, name: Name, resume: Bool, seed: Int) {
  @find_out_the_dead()
  place = @places.swap_remove(name)
  drawing = io.read("cave")[40..800]
  is_back = resume and place is some(cell) and drawing[cell + cell / 39] is '.' | ','
  start = if is_back and place is some(back) { back } else { entrance }

  was = cave_on_disk().ledger
  var joined = enter_as(name, resume, seed: seed)
  now = cave_on_disk().ledger
  expect joined.sight.at() == start and joined.sight.load() is none
  expect joined.had_no_place == (resume and not is_back)
  expect now.news.last() == if is_back { News.came_back(name) } else { News.entered(name) }
  expect now.scores == was.scores and io.read("cave")[40..800] == drawing
  expect now.treasures.map(treasure => treasure.tally) == was.treasures.map(before => before.tally)

  // In the dark, places are soon buried.
  _ = joined.take_turn(:set_flame(:ember), 1s)
  @visitors.push(Visitor { name, at: start, player: joined })
}

fn Model.wander(edit self, seat: Int, actions: [Action]) {
  edit visitor = @visitors[seat]
  edit walker = visitor.player else return
  for action in actions { _ = walker.take_turn(action, 1s) }
  visitor.at = walker.sight.at()
  @find_out_the_dead()
}

test "everyone starts where the model has them" (seed: Int) {
  set_time_limit(120s)

  // Every way from the entrance can shift, so that many places are on a passage.
  rows: [Str] = [".,.%.", ",#,#,", ".%.,."]
  create_sketch(rows, [at(2, 0), at(0, 2), at(4, 0)])
  var rng = random.new(seed), model = Model {}
  for _ in 0..40 {
    if model.visitors.is_empty() or (model.visitors.size < 5 and rng.chance(0.3)) {
      model.enter(if rng.chance(0.6) { "ann" } else { "bob" }, rng.chance(0.8), rng.below(1000))
    } else if rng.chance(0.4) {
      kill(model.visitors[rng.below(model.visitors.size)].player.take())
    } else {
      way = Direction.all[rng.below(4)]
      actions: List<Action> = [
        :step(way),
        :lift_or_put_down,
        :step(:east),
        :step(:south),
        :step(way),
      ]
      rests = List.filled(4, Action.rest)
      model.wander(rng.below(model.visitors.size), actions[rng.below(5)..] + rests)
    }

    ledger = cave_on_disk().ledger
    expect ledger.last_places == model.places
    expect ledger.explorers.entry_list().sorted_by(entry => entry.key).map(entry => entry.value.at)
      == model.visitors.map(visitor => visitor.at)
  }
}
