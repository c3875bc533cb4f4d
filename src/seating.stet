// The side room's seats, and who has sat in them.

pub type Seats = Int where 1 <= it <= 30, "Enter a number from 1 to 30."
