// How a contributor lets a point go: by withdrawing it, or by disowning a record that isn't theirs.
import router
import widgets/dialog
import ../../src/confirming
import ../../src/points

// They can't read the record afterwards, so a screen that's only about it gives way to their list.
pub fn disown(consultation_id: Str, number: Int, is_on_its_own_screen: Bool) {
  await Server.confirming.disown(consultation_id, number)
  if is_on_its_own_screen { router.replace("/my-points") }
}

pub view WithdrawButton(
  consultation_id: Str,
  number: Int,
  is_to_confirm: Bool,
  is_on_its_own_screen: Bool,
) {
  var is_asking_whose = false

  fn withdraw() { await Server.points.withdraw(consultation_id, number) }

  <button
    class="ghost small end"
    aria-label="Withdraw point {number}"
    on.click={
      if is_to_confirm {
        @is_asking_whose = true
      } else if await means_to_withdraw(number) {
        await withdraw()
      }
    }
  >
    "Withdraw"
  </button>

  // The question goes if they confirm the record on another device.
  if @is_asking_whose and is_to_confirm {
    <WhoseRecordDialog
      number={number}
      on.cancel={@is_asking_whose = false}
      on.disown={await disown(consultation_id, number, is_on_its_own_screen)}
      on.withdraw={await withdraw()}
    />
  }
}

fn means_to_withdraw(number: Int) -> Bool {
  await dialog.confirm(
    "Withdraw point {number}?",
    detail: "Your words and any quotation of them will be removed, and the report will list this number as withdrawn. You can't undo this.",
    accept: "Withdraw it",
    is_destructive: true,
  )
}

// The record may have been linked to them by mistake, and then its words are someone else's.
view WhoseRecordDialog(number: Int, on.cancel, on.disown, on.withdraw) {
  <dialog.AlertDialog
    class="withdraw-record"
    aria-label="Withdraw point {number}?"
    on.close={on.cancel()}
  >
    <h2>"Withdraw point {number}?"</h2>
    <p>
      "Staff recorded this, and withdrawing erases it for everyone. Only the person who said it should withdraw it."
    </p>
    <p class="muted">
      "If it wasn't you, say so. It will leave your screens, and staff will keep it for the report. You can't undo either choice."
    </p>
    <footer>
      <button on.click={on.cancel()}>"Cancel"</button>
      <button on.click={await on.disown()}>"This wasn't me"</button>
      <button class="danger" on.click={await on.withdraw()}>"I said this, withdraw it"</button>
    </footer>
  </dialog.AlertDialog>
}
