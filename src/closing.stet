// The end of a launch, which is the decision on every card that was still waiting.
import ./card { Decision, Note }
import ./launch { Launch }

// The note is saved, so that rewording it would change no earlier card.
pub data Closing { launch: Launch, officer: Text, at: Moment, note: Note }

pub const closing_note: Note = "The launch closed before this card was decided."

pub fn Closing.decision(self) -> Decision {
  Decision { verdict: :turned_away(@note), officer: @officer, at: @at, launch: @launch }
}
