import test_tabs { css }
import ../helpers/birds { standing }
import ../helpers/saves { Save, flock_of }
import ../helpers/tabs { open_game }
import ../rules/bird { Errand }
import ../rules/yard

with test_tabs

test "a thought bubble has the egg that she's off to lay, or the first thing that she's waiting for" {
  var birds = Hen.all[..6].map(
    hen => standing(hen, Point(100.0 + F64(Int(hen)) * 120.0, 400), :wait, is_content: true)
  )

  birds[0].errand = Errand { purpose: :lay, to: yard.coop_door, minutes: 18 }
  (birds[1].eaten, birds[1].bathed, birds[1].ruffle) = (0, 0, 30)
  (birds[2].bathed, birds[2].ruffle) = (0, 30)
  birds[3].ruffle = 30
  (birds[5].eaten, birds[5].errand.purpose) = (0, :scratch)
  tab = open_game(Save { ..flock_of(6), birds }.game())
  expect tab.count(css(".follower")) == 6 and tab.count(css(".follower:has(.bubble)")) == 4
  wishes = [".hen-duchess .shell", ".miniature-dish", ".miniature-bath", ".miniature-perch"]
  for place, wish in wishes {
    expect tab.count(css(":nth-child({place + 1} of .follower):has(.bubble) {wish}")) == 1
  }
}
