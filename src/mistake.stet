// What's wrong with the robot's description or with the log, and on which line.

pub data Mistake { line: Int, message: Text }
