// The first screen, where anyone who is signed in sees their own card.
import ../../src/cards
import ./layout { Shell }

view MyCardScreen() at "/" in Shell {
  live report = await Server.cards.mine()

  <title>"My card"</title>
  <header>
    <hgroup><h1>"My card"</h1><p>"{@report.name}, card {@report.number}"</p></hgroup>
  </header>
}
