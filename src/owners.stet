// Sees to it at the start that every open posting's employer can still sign in, or has been
// retired.
import server/config
import ./board { Board }
import ./journal { Journal }

// Closes the postings of those who are `retired`. It closes nothing, and fails with exit code 2, if
// one of them has a token, or if anyone else has open postings and no token.
pub fn check_and_retire(edit opened: Journal, tokens: config.Tokens, retired: Set<Text>) {
  // **Harm.** Whatever EMPLOYER_TOKENS says, a posting is only closed if its employer was named.
  claim before Journal.save(_, record) {
    record is :closed(ids) and every id in ids {
      (old opened).saved.open.get(id) is some(posting) and retired.has(posting.employer)
    }
  }

  if retired.keys().first_where(name => tokens.has(name)) is some(name) {
    fail config.exit_error(2, "can't retire {name}, which has a token in EMPLOYER_TOKENS")
  }

  counts = count_unexpired(opened.saved, Clock.now())
  var missing = copy counts
  missing.retain((name, _) => not tokens.has(name) and not retired.has(name))
  for name, count in missing {
    Log.line(
      "the employer {name} has no token in EMPLOYER_TOKENS, but has open postings: {count}. Give it a token, or close them for good with --retire {name}"
    )
  }

  if not missing.is_empty() {
    fail config.exit_error(2, "not starting, since some open postings have no employer")
  }

  ids = opened.saved.open.keys_where((_, posting) => retired.has(posting.employer))
  if not ids.is_empty() and not opened.save(:closed(ids)) {
    fail config.exit_error(1, "couldn't close the postings of those in --retire")
  }

  for name in retired {
    Log.line("retired {name}. Postings closed: {counts.get(name) else 0}")
  }
}

// For each employer who has any.
fn count_unexpired(saved: Board, now: Moment) -> Map<Text, Int> {
  expired = Set.of(saved.expired(now))
  var counts = Map<Text, Int>()
  saved.open.each((id, posting) => {
    if not expired.has(id) { counts.increment(posting.employer) }
  })

  counts
}
