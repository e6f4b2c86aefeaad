// Stops someone's next press if what they're deciding on has changed while they had it open.
//
// `calls.deciding_on` does this too, but lets through a button that the change itself brought, and
// a change that arrives with the reply to their own save. Neither will do for what can't be undone.
import calls { CallError, Seen }

// Call this in the screen, since a view that comes and goes with its button would miss changes.
pub helper watch<T: Owned + Copy + Equal>(shown: T, message: Str) {
  var last: T = shown
  var has_changed = false

  task follow {
    restart on shown

    if shown != @last { @has_changed = true }
    @last = shown
  }

  // Fails once after a change, and otherwise saves. If that changes `shown`, pass what it becomes.
  pub fn decide(take becomes: T? = none, save: fn(Seen<T>) fails CallError) {
    if @has_changed {
      @has_changed = false
      fail calls.invalid(message)
    }

    // allow(unchecked-edit): any refresh that changed this has just been tested for.
    seen = Seen.of(shown)
    await save(seen) catch refusal {
      // If the server has told them of a change, the page needn't stop them for it too.
      await next_draw()
      if refusal.code == "changed_elsewhere" { @has_changed = false }
      fail refusal
    }

    await next_draw()  // `follow` has now had whatever came with the reply.
    @has_changed = @last != (becomes else seen.value)
  }
}
