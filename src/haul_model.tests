// Hauls through caves that shift, beside a plain model of trails and wages. The model reads the
// ground from the file's bytes and the light from the kernel, and shares no rule with the game.
import io
import random { Rng }
import system { FakeDisk }
import ./grid { Direction }
import ./ledger { Name }
import ./player { Player }
import ./testing/caves { create_carved }
import ./testing/players { enter_as, kill, play }
import ./trail

with Fs, Disk, FileInfo, FileControl = FakeDisk.new()

data Spot { x: Int, y: Int }

const home = Spot { x: 0, y: 9 }

fn spot_of(cell: Int) -> Spot { Spot { x: cell % 39, y: cell / 39 } }

fn Spot.offset(self) -> Int { 40 * (@y + 1) + @x }

fn Spot.ways(self) -> [(Direction, Spot); 4] {
  [
    (:north, Spot { x: @x, y: @y - 1 }),
    (:south, Spot { x: @x, y: @y + 1 }),
    (:west, Spot { x: @x - 1, y: @y }),
    (:east, Spot { x: @x + 1, y: @y }),
  ]
}

fn walks_from(start: Spot) -> Map<Spot, Int> {
  contents = io.read("cave")
  var walks = Map.of_pairs([(start, 0)]), queue = Deque<Spot>()
  queue.push_back(start)
  while queue.pop_front() is some(spot) {
    for (_, next) in spot.ways() {
      if contents[next.offset()] is '.' | ',' and not walks.has(next) {
        walks[next] = walks[spot] + 1
        queue.push_back(next)
      }
    }
  }

  walks
}

fn route(from: Spot, to: Spot) -> List<(Direction, Spot)> {
  walks = walks_from(to)
  var steps = List<(Direction, Spot)>(), here = from
  while here != to {
    step = here.ways().first_where(((_, next)) => walks.get(next) == walks[here] - 1)
      else panic("there's no way")
    here = step.1
    steps.push(step)
  }

  steps
}

type Friend { name: Name, player: Player, is_beacon: Bool }

fn Player.spot(self) -> Spot { spot_of(@sight.at()) }

fn Player.walk(edit self, goal: Spot) {
  while route(@spot(), goal).first() is some((way, _)) { play(edit self, [:step(way)]) }
}

// The beacons who light this spot, each with their walk to it, in the order that they entered.
fn beacons_over(spot: Spot, friends: [Friend]) -> List<(Name, Spot, Int)> {
  friends.filter_map(friend => {
    if not friend.is_beacon { return none }
    walks = walks_from(friend.player.spot())
    is_lit = walks.any((near, steps) => {
      steps < 16 and (near.x - spot.x).abs() <= 1 and (near.y - spot.y).abs() <= 1
    })

    if is_lit { (friend.name, friend.player.spot(), walks[spot]) } else { none }
  })
}

fn expect_trail(hauler: Player, friends: [Friend]) {
  seen = trail.seen_in(hauler.sight)
  expect (seen is none) == beacons_over(hauler.spot(), friends).is_empty()
  shown = seen else return
  way = route(hauler.spot(), home).map(step => step.1)
  file = io.open("cave")
  dark = way.find_where(spot => Disk.is_locked(file.handle, spot.offset(), 1) != :locked)
  expect shown.steps_home == way.size
  expect shown.cells.map(cell => spot_of(cell)) == way[..dark else way.size]
}

// Now and then a friend is killed, or raises or lowers their flame.
fn meddle(edit friends: List<Friend>, edit rng: Rng) {
  if friends.is_empty() or not rng.chance(0.15) { return }
  seat = rng.below(friends.size)
  if rng.chance(0.3) {
    kill(friends.remove(seat))
  } else {
    edit friend = friends[seat]
    friend.is_beacon = not friend.is_beacon
    play(edit friend.player, [:set_flame(if friend.is_beacon { :beacon } else { :bright })])
  }
}

test "trails and wages are as the model has them" (seed: Int) {
  set_time_limit(120s)
  var rng = random.new(seed)
  create_carved(edit rng)
  var ann = enter_as("ann", seed: seed)
  prize = copy ann.sight.cave.ledger.treasures[rng.below(4)]
  :lying(cell) = prize.whereabouts else panic("a new hoard lies on the ground")
  ann.walk(spot_of(cell))
  play(edit ann, [:lift_or_put_down])

  var friends = List<Friend>()
  names: List<Name> = ["cy", "bob", "ann", "cy"]
  for name in names {
    var joined = enter_as(name)
    way = route(home, ann.spot())
    for (step, _) in way[..rng.below(way.size)] { _ = joined.take_turn(:step(step), 1s) }
    play(edit joined, [:set_flame(:beacon)])
    friends.push(Friend { name, player: joined, is_beacon: true })
  }

  var steps = 0, credits = Map<Name, Int>()
  while route(ann.spot(), home).first() is some((way, next)) {
    meddle(edit friends, edit rng)
    play(edit ann, [:step(way)])
    steps += 1
    earners = beacons_over(next, friends).filter(((_, spot, _)) => spot != home)
    if earners.min_by(((_, _, walk)) => walk) is some((name, _, _)) { credits.increment(name) }
    if next != home { expect_trail(ann, friends) }
  }

  for name in names {
    wage = prize.kind.gold * (credits.get(name) else 0) / steps
    due = if name == "ann" { prize.kind.gold + wage } else { wage }
    expect ann.sight.cave.ledger.scores.get(name) == if due > 0 { due } else { none }
  }
}
