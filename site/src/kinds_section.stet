// The kinds of evidence that the desk accepts, with the head librarian's forms for them.
import editing { Draft }
import widgets/dialog
import ../../src/kinds { KindDetails, ListedKind }
import ./layout { DialogButtons, Field }

pub view KindsSection(all_kinds: [ListedKind], may_edit: Bool) {
  live shown = all_kinds.filter(kind => may_edit or not kind.is_retired)
  var is_adding = false

  <section>
    <header>
      <h2>"What counts as evidence"</h2>
      if may_edit { <button on.click={@is_adding = true}>"Add a kind"</button> }
    </header>
    if @shown.is_empty() {
      <p class="empty">"The head librarian hasn't listed any kinds of evidence yet."</p>
    }
    <ul class="list kinds">
      for kind in @shown { <KindRow kind={kind} may_edit={may_edit}/> }
    </ul>
    if @is_adding { <NewKindDialog on.close={@is_adding = false}/> }
  </section>
}

view KindRow(kind: ListedKind, may_edit: Bool) {
  live name = kind.details.name
  var is_editing = false

  <li>
    <div><strong>{@name}</strong><small>{kind.details.hint}</small></div>
    if kind.is_retired {
      <span class="badge">"No longer accepted"</span>
    } else if kind.details.max_months is some(months) {
      <span class="badge">"Counts for up to {months.with_noun("month", "months")}"</span>
    }
    if may_edit {
      verb = if kind.is_retired { "Restore" } else { "Retire" }
      <button class="ghost small" aria-label="Edit {@name}" on.click={@is_editing = true}>
        "Edit"
      </button>
      <button
        class="ghost small"
        aria-label="{verb} {@name}"
        on.click={await Server.kinds.set_retired(kind.id, not kind.is_retired)}
      >
        {verb}
      </button>
    }
    if @is_editing {
      <EditKindDialog kind={kind} on.close={@is_editing = false}/>
    }
  </li>
}

view NewKindDialog(on.close) {
  var draft = Draft<KindDetails>.blank()

  <dialog.Dialog aria-label="A new kind of evidence" on.close={on.close()}>
    <h2>"A new kind of evidence"</h2>
    <form
      edits={edit @draft}
      key={1}
      on.submit={
        _ = await Server.kinds.add(form)
        on.close()
      }
    >
      <KindFields kind={edit @draft}/>
      <DialogButtons accept="Add" on.cancel={on.close()}/>
    </form>
  </dialog.Dialog>
}

view EditKindDialog(kind: ListedKind, on.close) {
  var draft = Draft.of(kind.details)

  <dialog.Dialog aria-label="Edit a kind of evidence" on.close={on.close()}>
    <h2>"Edit a kind of evidence"</h2>
    <form
      edits={edit @draft}
      key={kind.id}
      on.submit={
        await Server.kinds.update(kind.id, form)
        on.close()
      }
    >
      <KindFields kind={edit @draft}/>
      <DialogButtons accept="Save" on.cancel={on.close()}/>
    </form>
  </dialog.Dialog>
}

view KindFields(edit kind: Draft<KindDetails>) {
  <Field label="Name" value={edit @kind.name} required autofocus/>
  <Field label="Where to get it" hint="Members see this." value={edit @kind.hint}/>
  <Field
    label="Most months that it counts for"
    hint="Leave this blank if it can last for any time, as an ID does."
    inputmode="numeric"
    value={edit @kind.max_months}
  />
}
