// Where the railway is.
pub const currency_sign = "£"
pub const time_zone = "Europe/London"
