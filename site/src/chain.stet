// A line of reasoning: links that are joined end to end.
import ./clues { Clue, Dating, year_of }
import ./links { Link, all_hold }

// Taken together, the links say that the date `end` is at least `gap` years after `start`.
pub type Chain {
  pub readonly start: Int,
  pub readonly end: Int,
  pub readonly gap: Int,
  pub readonly links: List<Link>,
}
  claim @start == (@links.first()?.from else @end) and @end == (@links.last()?.to else @start)
  claim every i in 1..@links.size { @links[i - 1].to == @links[i].from }
  claim @gap == @links.sum(link => link.gap)
  claim -10_000 * @links.size <= @gap <= 10_000 * @links.size
  claim every dating: Dating {
    if all_hold(@links, dating) { year_of(dating, @end) >= year_of(dating, @start) + @gap }
  }

pub fn Chain.empty(at: Int) -> Chain { Chain { start: at, end: at, gap: 0, links: [] } }

pub fn Chain.followed_by(self, link: Link) -> Chain {
  proved require link.from == @end

  Chain { start: @start, end: link.to, gap: @gap + link.gap, links: @links + [link] }
}

pub fn Chain.preceded_by(self, link: Link) -> Chain {
  proved require link.to == @start

  Chain { start: link.from, end: @end, gap: link.gap + @gap, links: [link] + @links }
}

// Whether the chain has a date coming later than itself.
pub fn Chain.is_absurd(self) -> Bool {
  claim if result {
    every dating: Dating { not all_hold(@links, dating) }
  }

  @start == @end and @gap > 0
}

pub spec fn Chain.cites(self, clue: Clue) -> Bool {
  any link in @links { link.reason == :clue(clue.id) }
}

pub spec fn Chain.visits_no_date_twice(self) -> Bool { @links.all_distinct(link => link.to) }
