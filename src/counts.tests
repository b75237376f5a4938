// The ranges that tests draw a number of antennas or kinds from. Each is named for both its ends.
pub type OneToThree = Int where 1 <= it <= 3
pub type OneToFour = Int where 1 <= it <= 4
pub type OneToFive = Int where 1 <= it <= 5
pub type OneToSix = Int where 1 <= it <= 6
pub type OneToSeven = Int where 1 <= it <= 7
pub type OneToEight = Int where 1 <= it <= 8
pub type OneToTen = Int where 1 <= it <= 10
pub type TwoToFour = Int where 2 <= it <= 4
pub type TwoToFive = Int where 2 <= it <= 5
pub type TwoToSix = Int where 2 <= it <= 6
pub type NineToTwelve = Int where 9 <= it <= 12
pub type NineToTwenty = Int where 9 <= it <= 20
