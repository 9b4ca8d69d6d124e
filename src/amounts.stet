// Amounts of money and numbers of shares, with the ranges that the service accepts.

pub const max_shares = 1_000_000_000

// This is far above the quota of employees. It keeps a total of their shares within an Int.
pub const max_sellers = 1_000_000_000

pub type Shares = Int where 0 <= it <= max_shares
pub type PositiveShares = Int where 1 <= it <= max_shares

// An amount in the company's currency, which is exact to the cent.
pub type Money = Decimal(2)
pub type PositiveMoney = Money where 0.01 <= it <= 1_000_000_000_000
