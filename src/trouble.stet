// A failure in words for the user.
pub data Trouble { message: Text }
