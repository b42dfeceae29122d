// Something in the meet file that can't be raced, in words for the coach.
pub data Mistake { message: Text }
