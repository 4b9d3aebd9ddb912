// The nine faces, and how each of them stands with Pip.
import ../rules/month { Month }
import ../story/cast { Mood }
import ./canvases { FaceIcon }

pub view Standings(month: Month) {
  live standings = month.standings()
  live has_wig = month.sky.aloft(month.today).all(flight => flight.thing != :wig)

  <section class="standings" aria-label="Who owes Pip">
    <h2>"Who owes Pip"</h2>
    <ul>
      for standing in @standings {
        (mood, word) = feeling(standing.count)
        <li class.owing={standing.count > 0} class.grudge={standing.count < 0}>
          <FaceIcon person={standing.who} mood={mood} has_wig={@has_wig} label={word}/>
          <b>{standing.who.title}</b>
          <span class="count">"{standing.count}"</span>
        </li>
      }
    </ul>
  </section>
}

fn feeling(count: Int) -> (Mood, Text) {
  if count > 0 { return (:happy, "Pleased") }
  if count < 0 { (:cross, "Cross") } else { (:calm, "Calm") }
}
