// A few ticks too many on the order form would otherwise bury the artists' ranking.
pub const max_ads_at_once = 500
