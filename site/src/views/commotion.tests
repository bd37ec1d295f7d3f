import test_tabs { css }
import ../helpers/birds { standing }
import ../helpers/saves { flock_of }
import ../helpers/tabs { open_game }
import ../rules/bird { Errand }
import ../rules/yard

with test_tabs

test "a thought bubble has the egg that she's off to lay, or the first thing that she's waiting for" {
  var save = flock_of(6)
  for place, hen in Hen.all[..6] {
    save.put(standing(hen, Point(100.0 + F64(place) * 120.0, 400), :wait, is_content: true))
  }

  save.bird(:duchess).errand = Errand { purpose: :lay, to: yard.coop_door, minutes: 18 }
  for hen in [Hen.marigold, :button] { save.bird(hen).eaten = 0 }
  for hen in [Hen.marigold, :pepper] { save.bird(hen).bathed = 0 }
  for hen in [Hen.marigold, :pepper, :ruby] { save.bird(hen).ruffle = 30 }
  save.bird(:button).errand.purpose = :scratch
  tab = open_game(save.game())
  expect tab.count(css(".follower")) == 6 and tab.count(css(".follower:has(.bubble)")) == 4
  wishes = [".hen-duchess .shell", ".miniature-dish", ".miniature-bath", ".miniature-perch"]
  for place, wish in wishes {
    expect tab.count(css(":nth-child({place + 1} of .follower):has(.bubble) {wish}")) == 1
  }
}
