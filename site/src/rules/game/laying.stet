// Laying, and today's basket.
part of game

fn Game.lay_egg(edit self, index: Int) {
  proved require 0 <= index < @birds.size and @birds[index].errand.purpose == :lay

  hen = @birds[index].hen
  @eggs.lay(hen, @day)
  @birds[index].drop_errand()
  @diary.push(Entry { minute: @minute, happening: :laid(hen) })
}

pub fn Game.basket(self) -> List<Hen> {
  claim every hen: Hen { result.has(hen) == @eggs.has_laid(hen, @day) }

  // The page can never say "7 of 6 eggs".
  claim result.all(hen => @flock().has(hen)) and result.size <= @flock().size

  proof pigeonhole(@eggs.basket(@day), hen => hen, @flock())
  @eggs.basket(@day)
}

pub fn Game.is_basket_full(self) -> Bool { @flock().all(hen => @eggs.has_laid(hen, @day)) }
