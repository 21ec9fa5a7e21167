// Everyone who has given evidence. Here the head librarian says when two names are one source.
import text_search
import extra/data_table
import widgets/combobox
import widgets/dialog
import ../../src/account
import ../../src/sources { Source }
import ./layout { DialogButtons, Shell }

view SourcesScreen() at "/sources" in Shell {
  live me = await Server.account.me()
  live known = await Server.sources.list()
  live columns = columns_for(may_edit: @me?.role == :head_librarian)
  live table = data_table.table(@known, source => source.key, @columns, default_sort: "name")
  var merging: Source? = none

  <title>"Sources"</title>
  <header>
    <hgroup>
      <h1>"Sources"</h1>
      <p>
        "Capitals and punctuation make no difference to a source. If one has two names, the head librarian can merge them."
      </p>
    </hgroup>
  </header>
  <div class="stack">
    <div class="row"><data_table.Search table={@table}/></div>
    <data_table.Table table={@table} label="Sources" empty="No evidence has been recorded yet.">
      view cell(source, field) {
        match field {
          "actions" => <SourceButton source={source} on.merge={@merging = source}/>
          else => "{@table.cell_text(source, field)}"
        }
      }
    </data_table.Table>
    <data_table.Footer table={@table}/>
  </div>
  if @merging is some(source) {
    <MergeDialog source={source} known={@known} on.close={@merging = none}/>
  }
}

fn columns_for(may_edit: Bool = false) -> List<data_table.Column> {
  var columns: List<data_table.Column> = [
    data_table.column("name", "Source", cell_class: "wrap"),
    data_table.column("same_as", "Same as", cell_class: "wrap"),
    data_table.column("cards", "Cards"),
  ]

  if may_edit {
    columns.push(data_table.actions_column("Changes", width: 130))
  }

  columns
}

view SourceButton(source: Source, on.merge) {
  if source.same_as is none {
    <button class="small" aria-label="Merge {source.name}" on.click={on.merge()}>"Merge…"</button>
  } else {
    <button
      class="small"
      aria-label="Separate {source.name}"
      on.click={await Server.sources.separate(source.key)}
    >
      "Separate"
    </button>
  }
}

view MergeDialog(source: Source, known: [Source], on.close) {
  var typed = ""
  live found = known.filter(other => {
    other.key != source.key and other.same_as is none and text_search.contains(other.name, @typed)
  })

  live options = @found.first_items(50).map(it => combobox.Option { value: it.key, label: it.name })

  <dialog.Dialog aria-label="Merge two sources" on.close={on.close()}>
    <h2>"Merge two sources"</h2>
    // allow(unchecked-edit): The field starts blank, and only offers the other sources.
    <form
      on.submit={
        await Server.sources.merge(source.key, form)
        on.close()
      }
    >
      <p>
        "Anyone who has a letter from each will then have one that counts, which may lower their card. You can separate them again."
      </p>
      <div class="field-group">
        <label for="into">"{source.name} is the same as"</label>
        <combobox.SearchableSelect
          id="into"
          name="into"
          options={@options}
          placeholder="Type the other name"
          required
          on.search={@typed = value}
        />
      </div>
      <DialogButtons accept="Merge them" on.cancel={on.close()}/>
    </form>
  </dialog.Dialog>
}
