// All that a planner enters about one span. This is what's saved.
import json { Json }
import ./clearance { Corridor }
import ./span { Figures, Span, are_all_hung }
import ./tree { Growth, Outline, Tree }
import ./work_order { Visit }

pub type CalendarYear = Int where 1990 <= it <= 2200, "must be a year such as 2027"

pub type Survey {
  pub name: Text,
  pub year: CalendarYear,
  pub span: Span,
  pub figures: Figures,
  pub visit: Visit,
  pub readonly trees: List<Tree>,
  // The highest number of any tree that's been removed, which may still be on a crew's printout.
  highest_removed: Int = 0,
}
  // A crew knows a tree by its number, so no two have the same one.
  // allow(slow-guard): One span has tens of trees at most.
  claim every i in 0..@trees.size {
    every j in 0..i { @trees[i].id != @trees[j].id }
  }

pub Survey is Json

pub fn Survey.new(
  name: Str,
  year: CalendarYear,
  span: Span,
  figures: Figures,
  visit: Visit,
) -> Survey {
  Survey { name, year, span, figures, visit, trees: [] }
}

pub fn Survey.corridor(self) -> Corridor {
  claim if @span.fit() succeeds { never fails }
  claim if succeeds { result.span == @span and result.limit == @figures.limit }
  claim if succeeds { are_all_hung(result.hangings, @span, @figures) }

  Corridor(@span, @figures)
}

pub fn Survey.tree(self, id: Int) -> Tree? { @trees.first_where(tree => tree.id == id) }

// Whether a number is no higher than one that the span has had, and so can't be given out.
spec fn is_spent(survey: Survey, id: Int) -> Bool {
  id <= survey.highest_removed or any tree in survey.trees { id <= tree.id }
}

// Returns the new tree's number.
pub fn Survey.add_tree(edit self, name: Str, outline: Outline, growth: Growth) -> Int {
  claim @trees == old @trees + [Tree { id: result, name, outline, growth }]
  claim not is_spent(old self, result) and is_spent(old self, result - 1)
  claim every number: Int { is_spent(self, number) == (number <= result) }

  var highest = @highest_removed
  for tree in @trees { highest = max(highest, tree.id) }
  id = highest + 1
  @trees.push(Tree { id, name, outline, growth })
  id
}

// Replaces the tree that has the same number, if it's still there.
pub fn Survey.update_tree(edit self, tree: Tree) {
  claim @trees.size == old @trees.size
  claim every i, before in old @trees {
    @trees[i] == if before.id == tree.id { tree } else { before }
  }

  claim every number: Int { is_spent(self, number) == is_spent(old self, number) }

  position = @trees.find_where(other => other.id == tree.id) else return
  @trees[position] = tree
}

pub fn Survey.remove_tree(edit self, id: Int) {
  claim every tree in @trees { tree.id != id and (old @trees).has(tree) }
  claim every tree in old @trees { tree.id == id or @trees.has(tree) }
  claim every number: Int { is_spent(self, number) == is_spent(old self, number) }

  position = @trees.find_where(tree => tree.id == id) else return
  _ = @trees.remove(position)
  @highest_removed = max(@highest_removed, id)
}

// Whether another copy has nothing that this one lacks. It may have given out fewer numbers.
pub fn Survey.supersedes(self, other: Survey) -> Bool {
  other.highest_removed <= @highest_removed
    and Survey { ..other, highest_removed: @highest_removed } == self
}
