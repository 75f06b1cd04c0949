import random
import system { FakeDisk }
import ./ledger { Name }
import ./player { Action, Player }
import ./testing/caves { create_sketch }
import ./testing/sketches { at }

with Fs, Disk, FileInfo, FileControl = FakeDisk.new()

fn join_and_play(name: Name, actions: [Action]) -> Player {
  var joined = player.enter("cave", name, random.new(1))
  for action in actions { _ = joined.take_turn(action, 1s) }
  joined
}

test "a look shows what's lit, who's there and the scores, and changes nothing" {
  create_sketch(["...%"], [at(1, 0), at(1, 0), at(1, 0), at(1, 0), at(2, 0)])
  fetch: List<Action> = [:step(:east), :lift_or_put_down, :step(:west)]
  _ = join_and_play("ann", fetch)
  {
    _bob = join_and_play("bob", fetch + fetch + fetch[..2])
    expect look("cave") == """
      ########
      . @ $ %%
      ########

      Hoard 1: 3 of 5 home
      bob is hauling the tin cup.

      Gold brought home:
          10  bob
           5  ann

      """
  }

  before = io.read("cave")
  expect look("cave").starts_with("The cave is dark.\n\nHoard 1: 3 of 5 home\n\nGold")
  expect io.read("cave") == before
}
