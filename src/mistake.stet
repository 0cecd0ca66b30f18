// What's wrong with one of the planner's files, and where.

pub type Source = stages | feeders | demand

// It has no line if it's about the file as a whole.
pub data Mistake { source: Source, line: Size?, message: Text }
