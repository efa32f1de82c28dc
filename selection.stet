// What an app can select, which wedge holds it, and when a selection ends.

import ./shares as sharing { Shares }

// A category, by its index, or the remainder.
pub type Target = category(Int) | remainder

// A category is `not_in_legend` if it spent nothing, or is outside the remainder that's open.
pub type BadSelection = no_such_category(Int) | not_in_legend(Int) | no_remainder

BadSelection is Shown {
  fn text(self) -> Text {
    match self {
      :no_such_category(index) => "there's no category at index {index}"
      :not_in_legend(index) => "no slice holds the category at index {index}"
      :no_remainder => "there's no remainder to select"
    }
  }
}

// A target's own wedge, or none if there's no such category.
pub fn own_wedge(target: Target, shares: Shares) -> Int? {
  match target {
    :category(index) => if 0 <= index < shares.remainder_wedge { index } else { none }
    :remainder => shares.remainder_wedge
  }
}

// The wedge whose slice holds a target, given the amounts that were shared out.
pub fn holder_of(target: Target, amounts: [Int], shares: Shares) -> Int? {
  proved require amounts.size <= shares.remainder_wedge < shares.sizes.size

  (sizes, remainder) = (shares.sizes[..], shares.remainder_wedge)
  match target {
    :category(index) => {
      amount = try amounts.get(index)
      if sizes[index] > 0 { index } else if amount > 0 { remainder } else { none }
    }
    :remainder => if sizes[remainder] > 0 { remainder } else { none }
  }
}

// What's still selected in a new legend, and the wedge that holds it. At a new depth the remainder
// is a different one, so a selection of it ends.
pub fn carry_over(
  selection: Target?,
  is_new_depth: Bool,
  amounts: [Int],
  shares: Shares,
) -> (Target?, Int?) {
  proved require amounts.size <= shares.remainder_wedge < shares.sizes.size

  target = selection else return (none, none)
  if is_new_depth and target is :remainder { return (none, none) }
  if holder_of(target, amounts, shares) is some(wedge) { (target, wedge) } else { (none, none) }
}

// Why a target that no slice holds can't be selected.
pub fn why_not_held(target: Target, category_count: Size) -> BadSelection {
  match target {
    :category(index) if 0 <= index < category_count => :not_in_legend(index)
    :category(index) => :no_such_category(index)
    :remainder => :no_remainder
  }
}
