// The day that README.md gives as its example, which many of the scripts play.
pub const seed = 1
pub const covers = "ppfpfppfpppppppp"
pub const gauges_at_dusk = [0, 12, 85, 98, 16, 108, 232, 168, 19, 0, 8, 74, 19, 0, 18, 17]
