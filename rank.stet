// The order in which templates have their turns, and so of the matches that one call announces.

pub data Rank { priority: Int, template: Int }

// The highest priority comes first, and then the first template to be registered.
pub fn Rank.precedes(self, other: Rank) -> Bool {
  @priority > other.priority or (@priority == other.priority and @template < other.template)
}
