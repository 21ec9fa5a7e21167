// Each time that a card has been taken back. Most cards have none, and show nothing.
import ../../share/dates
import ../../src/cards { ShownTakeBack }

pub view TakeBackList(take_backs: [ShownTakeBack]) {
  if take_backs.is_empty() { return }
  <section>
    <hgroup>
      <h2>"Take-backs"</h2>
      <p>"Each time, a head librarian closed the online account that had this card."</p>
    </hgroup>
    <ul class="list take-backs">
      for at, it in take_backs key at {
        <li>"Taken back by {it.by.name} on {dates.written(it.by.day)}: {it.reason}"</li>
      }
    </ul>
  </section>
}
