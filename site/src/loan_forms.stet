// The forms and buttons for books. A scan is queued and its form is cleared at once, since a form
// that waited would drop the next one.
import ../../share/dates
import ../../src/loans { Title }
import ./layout { Field }
import ./scans { ScanAnswers, scan_log }

pub view LendForm(number: Text) {
  live log = scan_log("lent")

  fn enter(scanned: Text, title: Title) {
    @log.begin(scanned)
    lend(scanned, title)
  }

  action lend(scanned: Text, title: Title) {
    queue if running

    due = await Server.loans.lend(number, scanned, title) catch e {
      return @log.refuse(scanned, e)
    }

    @log.tell(scanned, "is lent, and due on {dates.written(due)}.")
  }

  <div class="scanner">
    <form
      data-never-store=""
      on.submit={
        enter(form)
        form.reset()
        Window.focus("barcode")
      }
    >
      <BarcodeField label="Barcode to lend" autofocus/>
      <Field label="Title (optional)" name="title" placeholder="Type it before you scan" autocomplete="off"/>
      <button>"Lend"</button>
    </form>
    <ScanAnswers log={@log}/>
  </div>
}

view BarcodeField(label: Str, ...input) {
  <Field
    label={label}
    id="barcode"
    name="scanned"
    required
    autocomplete="off"
    spellcheck="false"
    ...
  />
}
