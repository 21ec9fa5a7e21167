// The head librarian's screens for adding a level and changing one.
import calls
import editing { Draft }
import router
import widgets/dialog
import ../../share/ladder { Combination, basic_id, how_many, without_repeats }
import ../../src/impact { Impact }
import ../../src/kinds { ListedKind }
import ../../src/levels { LevelDetails }
import ./layout { Field, Shell }
import ./level_parts { Stepper, books, kind_names }

view NewLevelScreen() at "/levels/new" in Shell {
  live basic = await Server.levels.details(basic_id)
  live all_kinds = await Server.kinds.list()
  var draft = Draft<LevelDetails>.blank()

  <title>"A new level"</title>
  <header>
    <hgroup>
      <h1>"A new level"</h1>
      <p>"It has to lend more than the {@basic.name} card's {books(@basic.limit)}."</p>
    </hgroup>
  </header>
  <form
    class="editor"
    edits={edit @draft}
    key={1}
    on.submit={
      await Server.levels.add(form)
      router.push("/levels")
    }
  >
    <LevelFields level={edit @draft} all_kinds={@all_kinds} id={none}/>
  </form>
}

view EditLevelScreen(id: Text) at "/levels/edit/{id}" in Shell {
  live saved = await Server.levels.details(id)
  live all_kinds = await Server.kinds.list()
  var draft = Draft.of(@saved)

  <title>"Edit a level"</title>
  <header>
    <h1>"The {@saved.name} level"</h1>
    if id != basic_id { <RemoveButton id={id} level={@saved}/> }
  </header>
  <form
    class="editor"
    edits={edit @draft}
    key={id}
    on.submit={
      await Server.levels.update(id, form)
      router.push("/levels")
    }
  >
    <LevelFields level={edit @draft} all_kinds={@all_kinds} id={some(id)}/>
  </form>
}

view RemoveButton(id: Str, level: LevelDetails) {
  live decision = calls.deciding_on(level)

  <button
    class="ghost danger"
    on.click={
      detail = describe(await Server.impact.of_removing(id))
      if await dialog.confirm(
        "Remove the {level.name} level?",
        detail,
        accept: "Remove it",
        is_destructive: true,
      ) {
        await Server.levels.remove(id, @decision.seen)
        router.push("/levels")
      }
    }
  >
    "Remove this level"
  </button>
}

view LevelFields(edit level: Draft<LevelDetails>, all_kinds: [ListedKind], id: Text?) {
  <div class="columns">
    <Field label="Name" value={edit @level.name} required/>
    <Field label="Books at a time" inputmode="numeric" value={edit @level.limit} required/>
  </div>
  if id == basic_id {
    <p class="muted">"Everyone gets this card, so it can't ask for evidence."</p>
  } else {
    <hgroup>
      <h2>"Combinations that earn it"</h2>
      <p>"Someone needs everything in any one of these."</p>
    </hgroup>
    for at, _combination in @level.combinations {
      <CombinationFields
        number={at + 1}
        combination={edit @level.combinations[at]}
        all_kinds={all_kinds}
        on.remove={_ = @level.combinations.remove(at)}
      />
    }
    <div>
      <button type="button" on.click={@level.combinations.add().id.set(Random.below(1 << 50))}>
        "Add a combination"
      </button>
    </div>
  }
  <div role="status">
    if @level.value() is some(details) { <ImpactNotice id={id} level={details}/> }
  </div>
  <footer>
    <button class="primary">"Save"</button>
    <button type="button" class="ghost" on.click={router.push("/levels")}>"Cancel"</button>
  </footer>
}

view ImpactNotice(id: Text?, level: LevelDetails) {
  live latest = Server.impact.of_saving(id, level)

  if @latest is some(some(found)) {
    <p class="alert impact" class.warning={found.lose > 0}>{describe(found)}</p>
  }
}

fn describe(found: Impact) -> Text {
  if found.go_over == 0 { return describe_limits(found) }
  over = found.go_over.with_noun("card would go over its", "cards would go over their")
  "{describe_limits(found)} {over} limit."
}

fn describe_limits(found: Impact) -> Text {
  (gainers, losers) =
    (found.gain.with_noun("person", "people"), found.lose.with_noun("person", "people"))
  match (found.gain, found.lose) {
    (0, 0) => "Nobody's limit would change today."
    (_, 0) => "{gainers} could borrow more than they can today."
    (0, _) => "{losers} could borrow less than they can today."
    else => "{gainers} could borrow more than they can today, and {losers} less."
  }
}

view CombinationFields(
  number: Int,
  edit combination: Draft<Combination>,
  all_kinds: [ListedKind],
  on.remove,
) {
  live chosen = @combination.kinds.map(part => Text(part.text()))
  live offered = all_kinds.filter(kind => not kind.is_retired and not @chosen.has(kind.id))

  fn add(id: Str) { @combination.kinds.add().set(id) }

  fn take_away(id: Str) {
    if @chosen.find_last(id) is some(at) { _ = @combination.kinds.remove(at) }
  }

  <div
    class="card stack"
    role="group"
    aria-label="Combination {number}"
    form-part={edit @combination.kinds}
  >
    <div class="row">
      <h3>"Combination {number}"</h3>
      <button
        type="button"
        class="ghost small end"
        aria-label="Remove combination {number}"
        on.click={on.remove()}
      >
        "Remove"
      </button>
    </div>
    for id in without_repeats(@chosen) key id {
      <Stepper
        name={kind_names(all_kinds, [id])[0]}
        count={how_many(@chosen, id)}
        on.less={take_away(id)}
        on.more={add(id)}
      />
    }
    <select aria-label="Add evidence to combination {number}" value="" on.change={add(value)}>
      <option value="">"Add evidence…"</option>
      for kind in @offered { <option value={kind.id}>{kind.details.name}</option> }
    </select>
  </div>
}
