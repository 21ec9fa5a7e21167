// The levels, and the evidence that counts toward them. Visitors can read this too.
import ../../src/account
import ../../share/ladder { Level }
import ../../src/levels { Scheme }
import ./kinds_section { KindsSection }
import ./layout { Shell }
import ./level_parts { Choices, books, kind_names }
import ./try_it { TryIt }

view LevelsScreen() at "/levels" in Shell {
  live me = await Server.account.me()
  live scheme = await Server.levels.scheme()
  live may_edit = @me?.role == :head_librarian

  <title>"Card levels"</title>
  <header>
    <hgroup>
      <h1>"Card levels"</h1>
      <p>"You get the best card that your evidence supports. Bringing more never lowers it."</p>
    </hgroup>
    if @may_edit { <a class="button" href="/levels/new">"Add a level"</a> }
  </header>
  if @may_edit and @scheme.kinds.is_empty() { <Suggestion/> }
  <ol class="levels">
    for rank, level in @scheme.ladder.levels {
      <LevelTile scheme={@scheme} rank={rank} level={level} may_edit={@may_edit}/>
    }
  </ol>
  <p class="muted">
    "Two of a kind have to come from different sources. Two letters from one church count as one."
  </p>
  if @scheme.ladder.levels.size > 1 { <TryIt scheme={@scheme}/> }
  <KindsSection all_kinds={@scheme.kinds} may_edit={@may_edit}/>
}

view Suggestion() {
  <div class="card stack">
    <h2>"Not sure where to begin?"</h2>
    <p>
      "We can add two levels above the basic card, and six kinds of evidence, from community letters to utility bills. You can change all of it afterwards."
    </p>
    <div>
      <button class="primary" on.click={await Server.levels.start_from_suggestion()}>
        "Start with the suggested levels"
      </button>
    </div>
  </div>
}

view LevelTile(scheme: Scheme, rank: Int, level: Level, may_edit: Bool) {
  <li class="card level-tile rank-{rank % 5}">
    <header>
      <hgroup><h2>{level.name}</h2><p>"Borrow {books(level.limit)} at a time"</p></hgroup>
      if may_edit {
        <a
          class="button small"
          href="/levels/edit/{level.id}"
          aria-label="Edit the {level.name} level"
        >
          "Edit"
        </a>
      }
    </header>
    <div class="stack">
      if rank == 0 {
        <p>"Everyone gets this card. You don't need to bring anything."</p>
      } else {
        <p class="muted">"Bring"</p>
        <Choices choices={level.combinations.map(it => kind_names(scheme.kinds, it.kinds))}/>
      }
    </div>
  </li>
}
