// Where staff link a record to its speaker's account, after it has been made.
import widgets/dialog
import ../../src/people
import ../../src/recording
import ../../src/sorting { StaffPoint }
import ./account_picker { AccountPicker }

pub view LinkDialog(consultation_id: Str, point: StaffPoint, on.close) {
  live everyone = Server.people.list()

  <dialog.Dialog aria-label="Whose record is this?" on.close={on.close()}>
    // allow(unchecked-edit): this starts blank, and the server refuses a record that has an account.
    <form
      on.submit={
        await Server.recording.link(consultation_id, point.number, form)
        await on.close()
      }
    >
      <h2>"Link point {point.number}, from {point.author}"</h2>
      <AccountPicker everyone={@everyone else []} label="Speaker's account" is_required/>
      <footer>
        <button type="button" on.click={on.close()}>"Cancel"</button>
        <button class="primary">"Link it"</button>
      </footer>
    </form>
  </dialog.Dialog>
}
