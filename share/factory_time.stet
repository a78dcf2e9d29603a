// The factory's clock. An inspector who reads the log from abroad sees the times that the clerk
// saw.

pub const zone = "Asia/Phnom_Penh"
