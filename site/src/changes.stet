// Stops someone's next press if what they're deciding on has changed while they had it open.
//
// Use this for any decision that may be final: raising or recording a point, approving or declining
// a quotation, and publishing.
//
// `calls.deciding_on` is only for rearranging a draft, as in moving points, or removing a theme or
// a quotation. It lets through a button that the change itself brought, and whatever arrives with
// the reply to a save. That's what spares staff from being stopped by their own edits on those
// screens.
import calls { CallError, Seen }

// Call this in the screen, since a view that comes and goes with its button would miss changes.
// `shown` is none while there's nothing to decide on.
pub helper watch<T: Owned + Copy + Equal>(shown: T?, message: Str) {
  var last: T? = shown
  var has_changed = false

  task follow {
    restart on shown

    if shown != @last { @has_changed = true }
    @last = shown
  }

  // Fails once after a change, and otherwise saves. If that changes `shown`, pass what it becomes.
  pub fn decide(take becomes: T? = none, save: fn(Seen<T>) fails CallError) {
    if @has_changed {
      @has_changed = false
      fail calls.invalid(message)
    }

    current = shown else fail calls.invalid(message)  // It has gone, which is a change too.

    // allow(unchecked-edit): any refresh that changed this has just been tested for.
    seen = Seen.of(current)
    await save(seen) catch refusal {
      // If the server has told them of a change, the page needn't stop them for it too.
      await next_draw()
      if refusal.code == "changed_elsewhere" { @has_changed = false }
      fail refusal
    }

    // `follow` takes their own save for a change, which mustn't stop their next press. But someone
    // else's change can come with the same reply. So once `follow` has had that reply, they're only
    // let off if the screen shows just what their save should have left.
    await next_draw()
    expected = becomes else seen.value
    @has_changed = @last != expected
  }
}
