// Boards for the tests of every module.
import ./board { Board }
import ./parse { parse }

pub const weather_text: Str = embed "../examples/weather.board"

pub fn weather() -> Board { parse(weather_text) }

// Reads a board whose statements are separated by "; ".
pub fn board_of(statements: Str) -> Board { parse(statements.replace("; ", "\n")) }
