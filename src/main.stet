// menud holds keypad menu sessions. It has no commands yet.
fn main() {}
