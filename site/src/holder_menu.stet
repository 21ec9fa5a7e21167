// The less usual things that the desk does with a card.
import editing { Draft }
import widgets/dialog
import widgets/menus
import widgets/toasts
import ../../src/account { PersonName }
import ../../src/desk { DeskCard }
import ../../src/holders { Account }
import ./layout { DialogButtons, Field }

pub view HolderMenu(card: DeskCard) {
  var is_renaming = false
  var is_inviting = false

  // This doesn't follow the card, so that an open form can't come to be about its next account.
  var taking_from: Account? = none

  <menus.Menu>
    view label() { "More" }
    <menus.MenuItem on.click={Window.print()}>"Print this for them"</menus.MenuItem>
    if card.may_change {
      <menus.MenuItem on.click={@is_renaming = true}>"Correct the name"</menus.MenuItem>
      if not card.has_account {
        <menus.MenuItem on.click={@is_inviting = true}>"Let them see it online"</menus.MenuItem>
      } else if card.may_take_back {
        <menus.MenuItem on.click={@taking_from = await Server.holders.account(card.report.number)}>
          "Take the card back"
        </menus.MenuItem>
      }
    }
  </menus.Menu>
  if @is_renaming {
    <RenameDialog
      number={card.report.number}
      name={card.report.name}
      on.close={@is_renaming = false}
    />
  }
  if @is_inviting {
    <InviteDialog number={card.report.number} on.close={@is_inviting = false}/>
  }
  if @taking_from is some(account) {
    <TakeBackDialog number={card.report.number} account={account} on.close={@taking_from = none}/>
  }
}

view RenameDialog(number: Text, name: PersonName, on.close) {
  var draft = Draft.of(name)

  <dialog.Dialog aria-label="Correct the name" on.close={on.close()}>
    <h2>"Correct the name"</h2>
    <form
      edits={edit @draft}
      key={number}
      on.submit={
        await Server.holders.rename(number, form)
        on.close()
      }
    >
      <Field label="Name" value={edit @draft} required autofocus/>
      <DialogButtons accept="Save" on.cancel={on.close()}/>
    </form>
  </dialog.Dialog>
}

view InviteDialog(number: Text, on.close) {
  <dialog.Dialog aria-label="Let them see it online" on.close={on.close()}>
    <h2>"Let them see it online"</h2>
    <form
      data-never-store=""
      on.submit={
        await Server.holders.invite(number, form)
        toasts.show("A link for choosing a password is on its way.", kind: :success)
        on.close()
      }
    >
      <Field
        label="Their email"
        hint="Read it back to them. Whoever gets the email can see this card's evidence and books."
        name="email"
        type="email"
        required
        autofocus
        autocomplete="off"
      />
      <DialogButtons accept="Send a link" on.cancel={on.close()}/>
    </form>
  </dialog.Dialog>
}

view TakeBackDialog(number: Text, account: Account, on.close) {
  <dialog.Dialog aria-label="Take the card back" on.close={on.close()}>
    <h2>"Take this card back?"</h2>
    <form
      data-never-store=""
      on.submit={
        await Server.holders.take_back(number, account.id, form)
        toasts.show("The card has been taken back.", kind: :success)
        on.close()
      }
    >
      <p>
        "The account at " <strong>{account.email}</strong>
        " will be closed at once, which can't be undone. The card keeps its evidence and its books, and can be put online again."
      </p>
      <Field
        label="Reason"
        hint="The card's holder sees this for good, so leave out the address."
        name="reason"
        required
        autofocus
        autocomplete="off"
      />
      <DialogButtons accept="Take it back" on.cancel={on.close()}/>
    </form>
  </dialog.Dialog>
}
