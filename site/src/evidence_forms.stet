// The desk's forms for recording evidence and withdrawing it.
import editing { Draft }
import text_search
import widgets/combobox
import widgets/dialog
import widgets/toasts
import ../../share/dates
import ../../src/cards { CardReport, Details }
import ../../src/evidence { NewEvidence, SourceName }
import ../../src/kinds { ListedKind }
import ../../src/preview { Effect }
import ../../src/sources { Source }
import ./layout { DialogButtons, Field }
import ./level_parts { books }

pub view RecordDialog(report: CardReport, all_kinds: [ListedKind], on.close) {
  var draft = Draft<NewEvidence>.blank()
  var is_expiry_typed = false
  live kind = all_kinds.first_where(it => it.id == @draft.kind_id.text())

  // Most evidence counts for as long as its kind allows, so that date is filled in. One that
  // was copied from the paper stays.
  fn suggest_expiry() {
    if @is_expiry_typed { return }
    months = @kind?.details.max_months else return @draft.expires.set(none)
    @draft.expires.set(report.today.plus_months(months))
  }

  <dialog.Dialog aria-label="Record evidence" on.close={on.close()}>
    <h2>"What has {report.name} brought?"</h2>
    // The desk's computer is shared, so it doesn't keep what was typed.
    <form
      edits={edit @draft}
      key={report.number}
      data-never-store=""
      on.submit={
        await Server.evidence.record(report.number, form)
        toasts.show("The evidence has been recorded.", kind: :success)
        on.close()
      }
    >
      <div>
        <label>
          "Kind"
          <select value={edit @draft.kind_id} on.change={suggest_expiry()} required autofocus>
            <option value="">"Choose…"</option>
            for option in all_kinds if not option.is_retired {
              <option value={option.id}>{option.details.name}</option>
            }
          </select>
        </label>
      </div>
      <SourceField source={edit @draft.source}/>
      <Field
        label="Expiry date"
        hint={expiry_hint(@kind)}
        type="date"
        value={edit @draft.expires}
        on.input={@is_expiry_typed = true}
      />
      <div role="status">
        if @draft.value() is some(brought) { <Preview number={report.number} brought={brought}/> }
      </div>
      <DialogButtons accept="Record" on.cancel={on.close()}/>
    </form>
  </dialog.Dialog>
}

// Offering the sources that are known keeps one from being recorded under several names.
view SourceField(edit source: Draft<SourceName>) {
  live known = Server.sources.list()
  live offered = suggestions(@known else [], @source.text())

  <div class="field-group">
    <label for="source">"Source"</label>
    <combobox.Combobox
      id="source"
      text={@source.text()}
      options={@offered}
      no_options=""
      form-part={edit @source}
      required
      on.input={editing.enter(edit @source, value)}
      on.pick={editing.enter(edit @source, value)}
    >
      view row(name) { {name} }
    </combobox.Combobox>
    <small class="muted">
      "The church, school, clinic or office, and not the person who signed."
    </small>
  </div>
}

// The most used come first.
fn suggestions(known: [Source], typed: Str) -> List<Text> {
  var found = known.filter(source => source.cards > 0 and source.same_as is none)
  found.retain(source => typed.words().list().all(word => text_search.contains(source.name, word)))
  found.sort_by(source => -source.cards)
  found.first_items(8).map(source => source.name)
}

fn expiry_hint(kind: ListedKind?) -> Text {
  chosen = kind else return "The last day that it counts."
  months = chosen.details.max_months else return "Leave this blank if it never expires."
  "The last day that it counts, at most {months.with_noun("month", "months")} from today."
}

view Preview(number: Text, brought: NewEvidence) {
  live latest = Server.evidence.preview(number, brought)

  if @latest is some(some(effect)) {
    <p
      class="alert"
      class.success={effect is :rises(_) | :lasts_longer(_)}
      class.warning={effect is :repeats}
    >
      {describe(effect)}
    </p>
  }
}

fn describe(effect: Effect) -> Text {
  match effect {
    :rises(level) => "This earns the {level.name} card, with {books(level.limit)} at a time."
    :lasts_longer(some(day)) => "This keeps the card's level until {dates.written(day)}."
    :lasts_longer(none) => "With this, the card's level no longer runs out."
    :repeats => "There's already one of these from that source, so the two count as one."
    :gets_closer(level, left) =>
      "After this, the {level.name} card takes {left.with_noun("more item", "more items")}."
    :no_change => "This doesn't change the card today, but it may help later."
  }
}

pub view WithdrawButton(number: Text, id: Int, item: Details) {
  var is_asking = false

  <button
    class="ghost small"
    aria-label="Withdraw {item.kind} from {item.source}"
    on.click={@is_asking = true}
  >
    "Withdraw"
  </button>
  if @is_asking {
    <dialog.Dialog aria-label="Withdraw evidence" on.close={@is_asking = false}>
      <h2>"Withdraw this evidence?"</h2>
      <form data-never-store="" on.submit={await Server.evidence.withdraw(number, id, form)}>
        <p>
          "The {item.kind} from {item.source} will stop counting, which may lower the card. This can't be undone, though you can record it again."
        </p>
        <Field
          label="Reason"
          hint="The card's holder sees this for good, so don't say what the item was."
          name="reason"
          required
          autofocus
          autocomplete="off"
        />
        <DialogButtons accept="Withdraw it" on.cancel={@is_asking = false}/>
      </form>
    </dialog.Dialog>
  }
}
