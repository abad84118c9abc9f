// Where the finished picture was cut from the original.

// The original's pixel that became the finished picture's top left one.
pub data Crop { x: Size, y: Size }
