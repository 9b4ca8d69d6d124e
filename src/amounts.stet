// Amounts of money and numbers of shares, with the ranges that the service accepts.

pub const max_shares = 1_000_000_000

pub type Shares = Int where 0 <= it <= max_shares
pub type PositiveShares = Int where 1 <= it <= max_shares
