// Decides when one follow-up command runs.
import ./site { Site }

pub type FollowUp {
  // States are identified by `Board.builds_begun`, which is at least 1 once a site has settled.
  last_state: Int = 0,
  is_running: Bool = false,
  states_run: ProofOnly<List<Int>> = proof_only([]),
}
  // No state is followed up twice.
  claim every state in @states_run { @states_run.count(each => each == state) == 1 }
  claim every state in @states_run { state <= @last_state }
  claim every method except [try_begin] {
    @last_state == old @last_state and @states_run == old @states_run
  }

pub fn FollowUp.new() -> FollowUp {
  claim result.last_state == 0 and not result.is_running

  FollowUp {}
}

// Returns whether to run the command now. Runs never overlap, so a state that comes and goes
// during one gets no run of its own.
pub fn FollowUp.try_begin(edit self, state: Site, now: MonotonicTime) -> Bool {
  claim result
    == (state.is_settled(now)
      and not old @is_running
      and state.board.builds_begun > old @last_state)
  claim if result { state.board.is_consistent() }
  claim @states_run
    == if result { old @states_run + [state.board.builds_begun] } else { old @states_run }

  // A run uses up just its own state, and a refusal uses up none.
  claim @last_state == if result { state.board.builds_begun } else { old @last_state }
  claim @is_running == (result or old @is_running)

  if @is_running or state.board.builds_begun <= @last_state or not state.is_settled(now) {
    return false
  }

  @is_running = true
  @last_state = state.board.builds_begun
  @states_run = proof_only(@states_run + [@last_state])
  true
}

pub fn FollowUp.end(edit self) {
  claim not @is_running

  @is_running = false
}
