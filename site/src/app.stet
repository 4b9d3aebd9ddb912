import ./comic/strip
import ./rules/month { Month }
import ./views/canvases { Title }
import ./views/tiers { Tiers }

view Page() {
  <main class="light">
    <header class="masthead"><h1><Title/></h1></header>
    <Tiers tiers={strip.tiers(Month(), 1)}/>
  </main>
}
