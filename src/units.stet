// The amounts that a round deals in, and their limits.

pub const max_money = 1_000_000_000_000

// Money is counted in the currency's smallest unit, such as pesewas.
pub type Money = Int where 0 <= it <= max_money
pub type PositiveMoney = Int where 1 <= it <= max_money

pub const max_tokens = 1_000

pub type Tokens = Int where 0 <= it <= max_tokens
pub type PositiveTokens = Int where 1 <= it <= max_tokens

// What a project has earned, before that's scaled to the pot. It's in millionths of a token.
pub type Match = Int where it >= 0

pub const max_projects = 200

// A round's projects are numbered from 1, in the order that they were entered.
pub type ProjectNumber = Int where 1 <= it <= max_projects
