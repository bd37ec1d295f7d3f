// What the page shows of bare patches.
import test_tabs { css }
import ./helpers/games { button_is_sore_after_laying, morning_after, olive_after_losses }
import ./helpers/results { pepper_wants_a_rematch }
import ./helpers/saves { Save, flock_of, night_of }
import ./helpers/tabs { condition_of, is_inside, open_game, text_of }
import ./rules/bird { Patches }
import ./rules/hens { Hen }
import ./rules/society { Society }

with test_tabs

test "a hen's patches are drawn on her and counted on her page, also after a reload" {
  (losses, patches, shown) = each(
    (0, 0, "No bare patches"),
    (1, 1, "1 bare patch"),
    (2, 2, "2 bare patches"),
    (5, 4, "4 bare patches"),
  )

  tab = open_game(olive_after_losses(losses))
  expect tab.count(css("#yard .hen-olive .patch")) == patches
  tab.click("To night")
  tab.reload()
  tab.click("Olive")
  expect tab.texts(css(".patches span")) == if patches < 2 { [shown] } else { [shown, "sore"] }
  for part in ["#night", ".profile"] {
    expect tab.count(css("{part} .hen-olive .patch")) == patches
  }
}

test "sore comes first in the list of hens, even for one who has laid" {
  tab = open_game(olive_after_losses(2))
  expect condition_of(tab, :olive) == "sore, hungry, no bath, ruffled"
  laid = open_game(button_is_sore_after_laying())
  expect condition_of(laid, :juniper) == "has laid"
  expect condition_of(laid, :button) == "sore, has laid"
}

test "when soreness alone leaves a nest empty, the nest says so and the tip says how she can heal" {
  tab = open_game(morning_after(olive_after_losses(3)))
  tab.click("To night")
  expect tab.texts(css(".complaint")) == ["sore"]
  expect text_of(tab, ".guide strong") == "Olive didn't lay."
  expect text_of(tab, ".guide p")
    == "Olive is sore. After a day without losing a squabble, a hen heals one patch overnight, or all of them if she sleeps in the hutch."
}

test "a sore hen who has laid keeps her egg, and the basket is full" {
  tab = open_game(button_is_sore_after_laying())
  tab.click("To night")
  expect text_of(tab, ".headline") == "A full basket" and tab.count(css(".complaint")) == 0
  expect text_of(tab, ".guide strong") == "Every hen laid, and word has got round."
}

test "all five troubles fit under a nest, and the tip still covers the yard" {
  var save = night_of(12, Society(), eggless: Hen.all)
  for edit bird in save.birds { (bird.eaten, bird.bathed) = (0, 0) }
  for hen in [Hen.duchess, :marigold] { (save.bird(hen).patches, save.bird(hen).ruffle) = (2, 60) }
  tab = open_game(save.game())
  expect tab.texts(css(".complaint"))[..5] == ["sore", "hungry", "no bath", "ruffled", "at odds"]
  expect tab.count(css(".complaint", text: "sore")) == 2
  tip = text_of(tab, ".guide p")
  expect tip.starts_with("Duchess and Marigold are sore. After a day")
  expect tip.ends_with(
    "hutch. A quarrel kept Duchess, Marigold, Pepper, Ruby, Juniper, Button, Olive, Cocoa, Pearl, Hazel, Clover and Damson off the nest. Put one of the rivals in the pen, and they can settle it through the wire. The day ran out. There's a spare dish in the shed."
  )
  frame = tab.bounding_box(css("#night"))
  expect tab.bounding_boxes(css(".complaint")).all(box => is_inside(box, frame))
}

// Seven hens at peace on day 3, who all laid yesterday.
fn day_3_with(patches: [(Hen, Patches)]) -> Save {
  var save = flock_of(7, Society.settled(Hen.all[..7]), day: 3)
  for hen in Hen.all[..7] { save.add_egg(hen, 2) }
  for (hen, count) in patches { save.bird(hen).patches = count }

  save
}

fn news_of(save: Save) -> Text { text_of(open_game(save.game()), ".guide strong") }

test "by day the advice says that a sore hen won't lay and how she can heal, until she's in the pen" {
  tab = open_game(day_3_with([(:olive, 3)]).game())
  expect text_of(tab, ".guide strong") == "Olive is sore, and won't lay today."
  expect text_of(tab, ".guide p")
    == "After a day without losing a squabble, a hen heals one patch overnight, or all of them if she sleeps in the hutch."
  for label in ["Olive", "Put her in the pen"] { tab.click(label) }
  expect text_of(tab, ".guide strong")
    == "Olive is in the pen. She's sore, and isn't at odds with anyone."
}

test "it names each sore hen who hasn't laid, in the order that they came" {
  expect news_of(day_3_with([(:olive, 3), (:ruby, 2)]))
    == "Ruby and Olive are sore, and won't lay today."
  var save = day_3_with([(:olive, 3), (:ruby, 2), (:button, 4), (:pepper, 2), (:juniper, 1)])
  save.add_egg(:pepper, 3)
  expect news_of(save) == "Ruby, Button and Olive are sore, and won't lay today."
}

test "a sore hen who has laid, or a hen with one patch, leaves the advice as it was" {
  var save = day_3_with([(:button, 2), (:juniper, 1)])
  save.add_egg(:button, 3)
  expect news_of(save) == "Nobody has a score to settle."
}

test "a quarrel, a hen in the pen and the first day all come before a sore hen in the run" {
  var save = day_3_with([(:button, 2)])
  save.bird(:ruby).status = :resting
  expect news_of(save).starts_with("Ruby is in the pen.")
  save = flock_of(6)
  save.bird(:button).patches = 2
  expect news_of(save).starts_with("Six hens, and everyone knows her place.")
  save.day = 3
  save.set_society(pepper_wants_a_rematch())
  expect news_of(save) == "Pepper saw Marigold lose, and wants a rematch."
}
