// What a session hands over, to be judged for a commit or compared with a later moment.
import ./parts { Commit, Stamp }
import ./replaced { Replaced }

// A commit that's asked for, by an engineer who opened `board` just after commit `opened_at`.
pub data Proposal { board: Text, opened_at: Stamp, commit: Commit, replaced: Replaced = Replaced() }
