// Which logs a curve is of.
pub module

// `region` is none for the whole tree.
pub data Scope { region: Text? = none }

// Every log is in this one.
pub const everything: Scope = Scope {}
