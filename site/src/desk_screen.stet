// The desk's first screen, for finding someone's card or issuing a new one.
import calls
import icons { Icon }
import router
import extra/data_table { FilterOption, Query }
import widgets/dialog
import ../../share/dates
import ../../src/desk { Holder, Roll }
import ./barcode_field { CatchScans }
import ./layout { DialogButtons, Field, Shell }
import ./level_parts { LevelBadge, books }
import ./loan_forms { ReturnForm }

view DeskScreen(
  edit search: Text = "",
  edit filter: Text = "",
  edit sort: Text = "",
  edit page: Int = 1,
  edit page_size: Int = 25,
) at "/desk" in Shell {
  live query = Query {
    search: @search,
    filter: @filter,
    sort: @sort,
    page: @page,
    page_size: @page_size,
  }

  // This can't use @query. An awaited query runs before its view is drawn, so its arguments can
  // only use the view's parameters.
  live roll = await Server.desk.roll(Query {
    search: @search,
    filter: @filter,
    sort: @sort,
    page: @page,
    page_size: @page_size,
  })

  live columns = columns_for(@roll)
  live table = data_table.table(
    @roll.page.rows,
    holder => holder.number,
    @columns,
    @query,
    default_sort: "name",
    server_total: @roll.page.total,
    is_loading: @roll.page.query != @query,
    own_filters: ["soon", "overdue"],
    on.query: (@search, @filter, @sort, @page, @page_size) = value.parts(),
  )
  var is_issuing = false

  <title>"Desk"</title>
  <CatchScans/>
  <header>
    <hgroup>
      <h1>"Desk"</h1><p>"Find someone's card to lend a book, or to record what they've brought."</p>
    </hgroup>
    <button class="primary" on.click={@is_issuing = true}>
      <Icon name={icons.plus}/>"New card"
    </button>
  </header>
  <ReturnForm/>
  <Totals roll={@roll}/>
  <div class="stack">
    <div class="row">
      <data_table.Search table={@table} label="Name or card number"/>
      <data_table.Filter table={@table} field="level"/>
      <Only
        filter="soon"
        label="Only those dropping soon"
        query={@query}
        on.query={@table.show(value)}
      />
      <Only
        filter="overdue"
        label="Only those with overdue books"
        query={@query}
        on.query={@table.show(value)}
      />
    </div>
    <data_table.Table table={@table} label="Cards" cell={HolderCell}/>
    <data_table.Footer table={@table}/>
  </div>
  if @is_issuing { <NewCardDialog on.close={@is_issuing = false}/> }
}

view Only(filter: Str, label: Str, query: Query, on.query: Query) {
  <label>
    <input
      type="checkbox"
      checked={not query.filter_value(filter).is_empty()}
      on.change={on.query(query.with_filter_value(filter, if checked { "yes" } else { "" }))}
    />
    {label}
  </label>
}

fn columns_for(roll: Roll) -> List<data_table.Column> {
  levels = roll.totals.map(it => FilterOption { value: "{it.level.rank}", label: it.level.name })
  [
    data_table.column("name", "Name", cell_class: "wrap"),
    data_table.column("number", "Card"),
    data_table.column("level", "Level", options: levels),
    data_table.column("limit", "May borrow"),
    data_table.column("out", "Books out"),
    data_table.column("last_day", "Level lasts until"),
  ]
}

view Totals(roll: Roll) {
  <dl class="stats">
    for total in roll.totals key total.level.rank {
      <div><dt>"{total.level.name} cards"</dt><dd>{total.cards.with_commas()}</dd></div>
    }
    <div>
      <dt>"Dropping soon"</dt>
      <dd class.warning={roll.dropping_soon > 0}>{roll.dropping_soon.with_commas()}</dd>
      <dd>"Within {dates.warning_days} days"</dd>
    </div>
    <div><dt>"Books out"</dt><dd>{roll.books_out.with_commas()}</dd></div>
    <div>
      <dt>"Books overdue"</dt>
      <dd class.danger={roll.books_overdue > 0}>{roll.books_overdue.with_commas()}</dd>
    </div>
  </dl>
}

view HolderCell(holder: Holder, field: Text) {
  match field {
    "name" => <a class="row-link" href="/desk/{holder.number}">{holder.name}</a>
    "number" => <span class="number">{holder.number}</span>
    "level" => <LevelBadge level={holder.level}/>
    "limit" => "{books(holder.level.limit)}"
    "out" => {
      <span>
        {books(holder.books_out)}
        if holder.books_overdue > 0 {
          " " <span class="badge danger">"{holder.books_overdue} overdue"</span>
        }
      </span>
    }
    else => {
      if holder.last_day is some(day) {
        <span class.warning={holder.drops_soon}>{dates.written(day)}</span>
      } else {
        <span class="muted">"No end"</span>
      }
    }
  }
}

view NewCardDialog(on.close) {
  var typed = ""

  <dialog.Dialog aria-label="A new card" on.close={on.close()}>
    <h2>"A new card"</h2>
    <form
      data-never-store=""
      on.submit={
        number = await Server.desk.issue(form)
        router.push("/desk/{number}")
      }
    >
      <Field
        label="Name"
        hint="That's all that the basic card takes."
        name="name"
        required
        autofocus
        autocomplete="off"
        on.input={@typed = value}
      />
      if not @typed.is_blank() { <Namesakes name={@typed}/> }
      <DialogButtons accept="Issue the card" on.cancel={on.close()}/>
    </form>
  </dialog.Dialog>
}

// A second card would split someone's evidence in two.
view Namesakes(name: Text) {
  live latest = Server.desk.roll(Query { search: name })
  live roll = calls.keep_previous<Roll>(@latest)

  if @roll.value is some(found) and not found.page.rows.is_empty() {
    <div class="namesakes">
      <p>"Do they already have one of these?"</p>
      <ul>
        for holder in found.page.rows.first_items(4) key holder.number {
          <li><a href="/desk/{holder.number}">"{holder.name}, card {holder.number}"</a></li>
        }
      </ul>
    </div>
  }
}
