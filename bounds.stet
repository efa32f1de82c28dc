// Stet's own limits, as constants that a `proved require` can use. See CONTRIBUTING.md.

// The most items that a List can hold. A proof's lists have no limit, so a lemma has to require
// this one before it passes a list to ordinary code.
pub const max_list_size = 1 << 48

pub const max_int = Int.max_value()
