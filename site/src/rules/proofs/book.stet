part of book

proof fn replay_keeps_all(month: Month, decisions: [Decision]) {
  require all_fit(month, decisions)
  claim replayed(month, decisions) == decisions

  if decisions.size > 0 { replay_keeps_all(month, decisions[..decisions.size - 1]) }
}
