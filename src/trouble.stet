// A reason why a command can't be carried out. main prints its message, and exits with 2.
pub data Trouble { message: Text }
