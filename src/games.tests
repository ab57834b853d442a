// How a game is written down in the tests, and the games that several of them play.

// The keys for each move of a written game. A letter or a digit is its own key, `_` is Space, `!`
// is Enter, and `|` is a camp and its night.
pub fn moves_of(game: Str) -> List<Text> {
  game.char_list().map(letter => match letter {
    'w' | 'a' | 's' | 'd' | 'p' | 't' | 'c' | 'e' | 'f' | 'l' | 'r' | '0'..='9' => "{letter}"
    '_' => " "
    '!' => "\r"
    '|' => "e\r\r"
    else => panic("a written game can't have {letter} in it")
  })
}

pub fn keys_of(game: Str) -> Text { moves_of(game).join("") }

expect keys_of("l4d_ef!|") == "l4d ef\re\r\r"

// On pass 21, this ends at Hare Meadow at 16:36.
pub const to_hare_meadow = "d".repeat(15) + "sss" + "d".repeat(21) + "w".repeat(6) + "_".repeat(15)

// On pass 1346, Metok is stuck from 09:48 on day 2. Either of the other two can follow the first.
pub const leaving_metok = "d".repeat(33) + "|" + "d".repeat(19)
pub const on_without_metok = "d___".repeat(14)
pub const back_for_metok = "aaaaaaaaaaaaawwwwsssddddddddddddds"

// This ends on the grass, on day 4.
pub const over_pass_75 = [
  "dddddddddddddddwwwwdddddddddssddddsd_dssssssdddtdtddd",
  "dddddddwddtdtdtddddddddddwdtdtwtdtdtdtdddddd",
  "dddwdtdtwtwtwtdtdtdtddddddd_dwdwdddsddddddddddddsssssss",
  "ddddddwdwdwwdwdwddddddtdtddddssdddddsddtdtddddddddddddddddw",
].join("|")
