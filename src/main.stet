import cli
import net
import semaphore
import system
import tasks
import server/listener
import server/saved_state
import ./access
import ./alerts { Alerts }
import ./backlog { Backlog }
import ./calls
import ./center { Center, database }
import ./commands
import ./coverage { Coverage }
import ./deliveries { Deliveries }
import ./pace
import ./permits
import ./talk
import ./timers { Times }

// No other code can get round the claims of `dispatch`, `answer`, `time_out_overdue` and
// `end_retry_delays`.
claim never uses Deliveries.start except [Center.send]
claim never uses Center.send except [Center.dispatch]
claim never uses Deliveries.unload except [Center.answer, Center.time_out_overdue]
claim never uses Backlog.remove except [Center.answer, Center.end_retry_delays]
claim never uses Backlog.record_failure except [Center.answer, Center.end_retry_delays]
claim never uses Backlog.count_turn except [Center.answer, Center.time_out_overdue]
claim never uses Backlog.forget_turns except [Center.forget_turns_of]
claim never uses Coverage.record_success except [Center.answer]
claim never uses Coverage.record_timeout except [Center.time_out_overdue]
claim never uses Coverage.record_line except [Center.hear_from]
claim never uses Center.hear_from except [commands.respond_to_batch]

// Nor round those of `give_copy` and `drop_copy`.
claim never uses Backlog.add_copy except [Center.give_copy]
claim never uses Alerts.record_copy except [Center.give_copy]
claim never uses Backlog.drop_copy except [Center.drop_copy]

type Delay = Duration where it > 0s, "has to be more than zero"

// Holds texts for unreachable phones, and drains them through recovering towers.
data Options is cli.Cli {
  listen: net.Address,      // where clients connect
  data: cli.File,           // the folder that holds the backlog
  tokens: cli.File,         // a file with a line for each client: its name, role and token
  timeout: Delay = 30s,     // how long a tower has to answer a delivery
  retry_delay: Delay = 1m,  // the time before a message is tried again
  quiet_time: Delay = 1h,   // how long a phone's turns are kept once it has nothing held
}

fn work_in_background(options: Options) {
  Options { timeout, retry_delay, quiet_time, .. } = options
  _ = tasks.all(
    () => timers.run(Times { timeout, retry_delay, quiet_time }),
    () => timers.work_on_alerts(quiet_time),
    calls.retry_hang_ups,
    calls.forget_leftover_phones,
  )
}

// The exit code is 2 for a bad setting, 3 if the data is in use, 4 if it's damaged, and 1 for any
// other failure.
fn main() {
  system.private_file_modes()  // This machine's other users mustn't read people's texts.
  options = cli.read<Options>("drain")
  roster = access.read_roster(options.tokens.path())
  address = options.listen
  with saved_state.Store = database.open_in(options.data.path()),
      pace.Pace = pace.OpenCalls(options.timeout),
      permits.ShortWork = semaphore.Semaphore.new(permits.max_short_work),
      permits.LongWork = semaphore.Semaphore.new(1) {
    database.upkeep().run(() => {
      has_listened = listener.serve(
        address.host,
        address.port,
        talk.options,
        port => Console.line("listening on {address.line_with_port(port)}"),
        connection => talk.handle_connection(edit connection, roster, options.quiet_time),
        talk.send_goodbye,
        background: () => work_in_background(options),
      )
      if not has_listened { tasks.quit(1) }
    })
  }
}
