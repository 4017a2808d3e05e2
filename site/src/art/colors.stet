// The few inks that the comic is printed in.
pub const ink = "#22263b"
pub const paper = "#f7efdf"
pub const snow = "#fffaf0"
pub const frost = "#c9dae2"
pub const ice = "#a3ccd4"
pub const slate = "#7f9db8"
pub const blue = "#3c6291"
pub const midnight = "#2c3862"
pub const red = "#d9482f"
pub const rose = "#eea58f"
pub const skin = "#f6c7a3"
pub const gold = "#f2b93f"
pub const cream = "#fbe6b2"
pub const grass = "#a9c16c"
pub const moss = "#6f9a58"
pub const pine = "#2f6b5a"
pub const teal = "#3f8f8b"
pub const straw = "#d9b466"
pub const wood = "#b5743f"
pub const bark = "#6b4130"
pub const gray = "#b9b8b6"
