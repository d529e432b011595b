// README.md's limits on merged titles, for the claims to use.
//
// They repeat the code's constants and don't name them, so that raising one fails a proof.

// The most that cursor.stet's `margin` may be.
const max_margin = 80

// The most that grid/focus.stet's `focus_lookahead` may be.
const max_lookahead = 16

// The focus asks for its own title and those ahead of it, which makes 17.
pub const max_focus_titles = 1 + max_lookahead

// A cursor keeps the `count` titles that it was asked for, and a margin on each side. So a page
// remembers at most 160 titles besides its own, and the focus at most 177.
pub spec fn max_remembered(count: Int) -> Int { max_margin + count + max_margin }
