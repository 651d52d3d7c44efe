// Boards for the tests of every module.
import ./board { Board }
import ./image { Image }
import ./parse { parse }
import ./plan { Plan }

pub const weather_text: Str = embed "../examples/weather.board"

pub fn weather() -> Board { parse(weather_text) }

// Reads a board whose statements are separated by "; ".
pub fn board_of(statements: Str) -> Board { parse(statements.replace("; ", "\n")) }

pub fn link(board: Board) -> Image { Image.of(board, Plan.of(board)) }
