// What's wrong with the input, in words for the planner.
pub data Invalid { message: Text }
