// Plans a jointed arm's movement among obstacles that only the caller's simulator knows about.

pub module
