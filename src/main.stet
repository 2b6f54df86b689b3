// A job broker that delivers a posting only where both sides' conditions hold.
//
// EMPLOYER_TOKENS lists who may publish, as in `acme:TOKEN,globex:TOKEN`.
import cli
import net
import semaphore
import tasks
import server/config
import server/listener
import server/rate
import ./broker
import ./employer
import ./expiry
import ./fields
import ./hub { Hub, Shared }
import ./journal { Saved }
import ./owners
import ./quota
import ./report { MinGroup }
import ./seeker
import ./talk
import ./tally

// Only these reach the subscribers, so nothing can get round the claims of `employer.serve`.
claim never uses Shared except [seeker.serve, employer.serve, expiry.keep_closing]
claim never uses broker.Broker.publish except [employer.serve]
claim never uses broker.Broker.report_on except [employer.serve]
claim never uses broker.Broker.close except [employer.serve, expiry.close_expired]

// A request's change is only saved in the step that makes it.
claim never uses Saved.save except [
  Shared.commit,
  expiry.close_expired,
  owners.check_and_retire,
  tally.update_file,
]

data Options {
  listen: net.Address,      // where clients connect
  min_group: MinGroup = 5,  // the fewest people that an employer is given a figure for
  // the most adverts, revisions and reports that one employer may have in 24 hours
  daily_postings: quota.DailyPostings = 200,
  data: cli.File?,     // the folder where open postings are saved
  retire: List<Text>,  // employers whose postings to close for good, with commas between them
}

Options is cli.Cli { retire as "--retire NAMES" }

fn read_tokens() -> config.Tokens {
  tokens = config.tokens_from_env("EMPLOYER_TOKENS")

  // An employer's name is sent as one word of each posting.
  if tokens.names().any(name => fields.parse_name(name) is none) {
    fail config.exit_error(2, "a name in EMPLOYER_TOKENS isn't a single word of up to 64 bytes")
  }

  tokens
}

fn keep_repairing() {
  while tasks.sleep(1s) is :woke { _ = Saved.repair() }
}

// Returns after a shutdown.
fn serve(address: net.Address, policy: employer.Policy) {
  has_listened = listener.serve(
    address.host,
    address.port,
    talk.options,
    port => Console.line("listening on {address.line_with_port(port)}"),
    connection => talk.handle_connection(edit connection, policy),
    talk.send_goodbye,
    background: () => { _ = tasks.all(expiry.keep_closing, keep_repairing) },
  )
  if not has_listened { tasks.quit(1) }
}

// The exit code is 2 for a bad setting, 3 if the data is in use, 4 if it's damaged, and 1 for any
// other failure.
fn main() {
  options = cli.read<Options>("job-broker")
  policy = employer.Policy {
    tokens: read_tokens(),
    min_group: options.min_group,
    daily_postings: options.daily_postings,
  }

  var opened = journal.open(options.data.map(given => given.path()))
  retired = Set.of(options.retire.flat_map(names => names.split(',').map(name => copy name)))
  owners.check_and_retire(edit opened, policy.tokens, retired)

  state = broker.new(opened.saved)
  with Saved = take opened,
      Shared = Hub(state),
      employer.Turns = semaphore.Semaphore.new(1),
      rate.Rates = rate.Meter.new() {
    tally.keep_around(() => serve(options.listen, policy))
  }
}
