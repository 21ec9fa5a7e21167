// Lets anyone work out their card before they make the trip. Nothing that they enter is sent.
import ../../share/ladder { how_many }
import ../../src/cards { LevelLabel }
import ../../src/levels { Scheme }
import ./level_parts { Choices, LevelBadge, Stepper, books, kind_names }

pub view TryIt(scheme: Scheme) {
  var held: List<Text> = []
  live rank = scheme.ladder.rank_for(@held)
  live level = scheme.ladder.levels[@rank]

  fn take_away(id: Str) {
    if @held.find(id) is some(at) { _ = @held.remove(at) }
  }

  <section>
    <hgroup>
      <h2>"What would I get?"</h2>
      <p>"Count what you could bring. This stays on your device."</p>
    </hgroup>
    <div class="columns">
      <div class="stack">
        for kind in scheme.kinds if scheme.ladder.asks_for(kind.id) {
          <Stepper
            name={kind.details.name}
            count={how_many(@held, kind.id)}
            on.less={take_away(kind.id)}
            on.more={@held.push(kind.id)}
          />
        }
      </div>
      <div class="card stack outcome" role="status">
        <h3>
          "You'd get "
          <LevelBadge level={LevelLabel { rank: @rank, name: @level.name, limit: @level.limit }}/>
          " with {books(@level.limit)} at a time"
        </h3>
        if scheme.ladder.levels.get(@rank + 1) is some(next) {
          <p class="muted">"For {next.name}, also bring"</p>
          <Choices choices={next.fewest_missing(@held).map(ids => kind_names(scheme.kinds, ids))}/>
        } else {
          <p class="muted">"That's the highest level."</p>
        }
      </div>
    </div>
  </section>
}
