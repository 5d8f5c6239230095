// What the modules' tests share.
import big { Integer }

pub type Amount = Int where 1 <= it <= 1000

pub fn whole(n: Int) -> Integer { Integer.from_int(n) }

pub fn ticks(time: Integer) -> Int { time.to_int() else panic("a test's times are small") }
