// What an app can select, and which wedge holds it.

import ./shares as sharing { Shares }

// A category, by its index, or the remainder.
pub type Target = category(Int) | remainder

// A category is `not_in_legend` if it spent nothing, or is outside the remainder that's open.
pub type BadSelection = no_such_category(Int) | not_in_legend(Int) | no_remainder

BadSelection is Shown {
  fn text(self) -> Text {
    match self {
      :no_such_category(index) => "there's no category at index {index}"
      :not_in_legend(index) => "no slice holds the category at index {index}"
      :no_remainder => "there's no remainder to select"
    }
  }
}

// A target's own wedge, or none if there's no such category.
pub fn own_wedge(target: Target, shares: Shares) -> Int? {
  match target {
    :category(index) => if 0 <= index < shares.remainder_wedge { index } else { none }
    :remainder => shares.remainder_wedge
  }
}

// The wedge whose slice holds a target, given the amounts that were shared out.
pub fn holder_of(target: Target, amounts: [Int], shares: Shares) -> Int? {
  proved require amounts.size <= shares.remainder_wedge < shares.sizes.size

  match target {
    :category(index) => {
      amount = try amounts.get(index)
      if shares.sizes[index] > 0 { return index }
      if amount > 0 { shares.remainder_wedge } else { none }
    }
    :remainder => if shares.sizes[shares.remainder_wedge] > 0 {
      shares.remainder_wedge
    } else {
      none
    }
  }
}

// Why a target that no slice holds can't be selected.
pub fn why_not_held(target: Target, category_count: Size) -> BadSelection {
  match target {
    :category(index) if 0 <= index < category_count => :not_in_legend(index)
    :category(index) => :no_such_category(index)
    :remainder => :no_remainder
  }
}
