// The levels, and the evidence that counts toward them. Visitors can read this too.
import ../../src/account
import ../../src/kinds
import ./kinds_section { KindsSection }
import ./layout { Shell }

view LevelsScreen() at "/levels" in Shell {
  live me = await Server.account.me()
  live all_kinds = await Server.kinds.list()
  live may_edit = @me?.role == :head_librarian

  <title>"Card levels"</title>
  <header>
    <hgroup>
      <h1>"Card levels"</h1>
      <p>"You get the best card that your evidence supports. Bringing more never lowers it."</p>
    </hgroup>
  </header>
  <KindsSection all_kinds={@all_kinds} may_edit={@may_edit}/>
}
