import ./district

fn main() {}
