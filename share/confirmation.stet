// Whether a record's speaker has confirmed it. A speaker who has changed the words has confirmed
// them too.
import json { Json }

// This is saved, and sent to staff. Everyone else is sent one of its columns: the speaker gets
// `is_confirmed`, and the public gets `recorded`, which doesn't say who corrected their words.
pub table Confirmation | is_confirmed: Bool | is_reworded: Bool | recorded: Recorded {
  unconfirmed          | false              | false             | :unconfirmed
  confirmed            | true               | false             | :confirmed
  reworded             | true               | true              | :confirmed
}

pub type Recorded = confirmed | unconfirmed

pub Recorded is Json
