// Laying, and today's basket.
part of game

fn Game.lay_egg(edit self, index: Int) {
  proved require 0 <= index < @birds.size and @birds[index].errand.purpose == :lay

  hen = @birds[index].hen
  @eggs.lay(hen, @day)
  @birds[index].drop_errand()
  @diary.push(Entry { minute: @minute, happening: :laid(hen) })
}

pub fn Game.basket(self) -> List<Hen> {
  claim every hen: Hen { result.has(hen) == @eggs.has_laid(hen, @day) }

  // The page can never say "7 of 6 eggs".
  claim result.all(hen => @flock().has(hen)) and result.size <= @flock().size

  proof pigeonhole(@eggs.basket(@day), hen => hen, @flock())
  @eggs.basket(@day)
}

pub fn Game.is_basket_full(self) -> Bool { @flock().all(hen => @eggs.has_laid(hen, @day)) }

// It's never a newcomer's, and its day has come.
spec fn each_egg_is_from_the_flock(eggs: Eggs, birds: [Bird], today: Int) -> Bool {
  every egg in eggs.laid {
    Int(egg.hen) < birds.size and birds[Int(egg.hen)].status != :newcomer and 1 <= egg.day <= today
  }
}

// Today's eggs are just those that the diary saw laid, so it has no hen laying twice.
spec fn the_diary_has_todays_eggs(diary: [Entry], eggs: Eggs, today: Int) -> Bool {
  every hen in Hen.all {
    diary.count(entry => entry.happening == :laid(hen)) == Int(eggs.has_laid(hen, today))
  }
}

// No hen goes to the nest from the pen, while she's sore, or for a second egg.
spec fn no_barred_hen_goes_to_lay(birds: [Bird], eggs: Eggs, today: Int) -> Bool {
  every bird in birds {
    if bird.errand.purpose == :lay {
      not bird.is_in_pen() and not bird.is_sore() and not eggs.has_laid(bird.hen, today)
    }
  }
}

// A hen who's sore, or in the pen, never lays.
spec fn no_sore_or_penned_hen_lays(birds: [Bird], before: Eggs, now: Eggs) -> Bool {
  every was in birds {
    if was.patches >= 2 or was.status is :newcomer | :resting {
      now.total_of(was.hen) == before.total_of(was.hen)
    }
  }
}
