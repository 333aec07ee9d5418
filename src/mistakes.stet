// The failure for mistakes in the user's data, on which a command exits with 1.

// Each message names a file, and the line if there is one.
pub data Mistakes { messages: List<Text> }
