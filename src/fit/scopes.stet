// Which logs a curve is of.
pub module

// The length of a window.
pub type Days = Int where 1 <= it <= 3660

// `region` is none for the whole tree, and `days` is none for all history.
pub data Scope { region: Text? = none, days: Days? = none }

// Every log is in this one.
pub const everything: Scope = Scope {}
