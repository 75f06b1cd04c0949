import system { FakeDisk }
import ./player { Action }
import ./testing/caves { create_sketch }
import ./testing/players { enter_as, kill, play }
import ./testing/sketches { at }

with Fs, Disk, FileInfo, FileControl = FakeDisk.new()

test "a look shows what's lit, who's there and the scores, and changes nothing" {
  create_sketch(["...%"], [at(1, 0), at(1, 0), at(1, 0), at(1, 0), at(2, 0)])
  fetch: List<Action> = [:step(:east), :lift_or_put_down, :step(:west)]
  var ann = enter_as("ann")
  play(edit ann, fetch)
  kill(ann)
  var bob = enter_as("bob")
  play(edit bob, fetch + fetch + fetch[..2])
  expect look("cave") == """
    ########
    . @ $ %%
    ########

    Hoard 1: 3 of 5 home
    bob is hauling the tin cup.

    Gold brought home:
        10  bob
         5  ann

    """

  kill(bob)
  before = io.read("cave")
  expect look("cave").starts_with("The cave is dark.\n\nHoard 1: 3 of 5 home\n\nGold")
  expect io.read("cave") == before
}
