pub const ana = "+639170000001"
pub const ben = "+639170000002"
pub const cora = "+639170000003"
pub const dan = "+639170000004"
