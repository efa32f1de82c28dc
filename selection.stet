// What an app can select, and which wedge holds it.

// A category, by its index, or the remainder.
pub type Target = category(Int) | remainder

// A category is `not_in_legend` if it spent nothing, or is outside the remainder that's open.
pub type BadSelection = no_such_category(Int) | not_in_legend(Int) | no_remainder

BadSelection is Shown {
  fn text(self) -> Text {
    match self {
      :no_such_category(index) => "there's no category at index {index}"
      :not_in_legend(index) => "no slice holds the category at index {index}"
      :no_remainder => "there's no remainder to select"
    }
  }
}

// A target's own wedge, or none if there's no such category. The remainder's comes after theirs.
pub fn own_wedge(target: Target, category_count: Size) -> Int? {
  match target {
    :category(index) => if 0 <= index < category_count { index } else { none }
    :remainder => category_count
  }
}

// The wedge whose slice holds a target, given the amounts that were shared out and the sizes that
// they got.
pub fn holder_of(target: Target, amounts: [Int], sizes: [Int]) -> Int? {
  proved require sizes.size == amounts.size + 1

  remainder = amounts.size
  match target {
    :category(index) => {
      amount = try amounts.get(index)
      if sizes[index] > 0 { index } else if amount > 0 { remainder } else { none }
    }
    :remainder => if sizes[remainder] > 0 { remainder } else { none }
  }
}

// Why a target that no slice holds can't be selected.
pub fn why_not_held(target: Target, category_count: Size) -> BadSelection {
  match target {
    :category(index) if 0 <= index < category_count => :not_in_legend(index)
    :category(index) => :no_such_category(index)
    :remainder => :no_remainder
  }
}
