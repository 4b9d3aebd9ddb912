import ../comic/reader { asides }
import ../rules/games
import ../rules/month { last_strip }

// Measuring a line also panics if it has a letter that the alphabet lacks.
test "every aside in any game fits across a saved picture" (picks: List<u8>, asks: List<u8>) {
  month = games.played(picks, asks: asks)
  for day in 1..=last_strip {
    for words in asides(month, day) {
      expect lettering.width("{meanwhile}{words}", aside_size) <= row_width
    }
  }
}
