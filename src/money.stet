// The type of cash, share prices, worths and intrinsic values.

// Money in whole tenths of a cent, so 42_500 is $42.50.
pub type Money = Int where it >= 0
