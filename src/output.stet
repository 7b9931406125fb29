// What the report and the receipt have in common.
import io

// Only Lines are printed, so a name that wasn't quoted can't get a control character past this.
pub type Line = Text where it.chars.all(c => not c.is_unsafe_to_print())

// What a command prints on standard output.
pub trait Output {
  each_line(self, handle: fn(Line) fails io.Error) fails io.Error

  // What the user is told if it can't all be printed.
  loss_message(self) -> Str
}

pub fn write<T: Output>(output: T, add: fn([u8]) fails io.Error) {
  output.each_line(line => add("{line}\n"))
}

// Follows the totals, if the user gave names to skip.
pub fn skipped_line(count: Int) -> Line { "{count.with_commas()} skipped." }
