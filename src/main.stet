// offload CARD... --to DRIVE --to DRIVE [--shoot NAME] [--report PATH]
// offload --restore NAME --from DRIVE [--from DRIVE] --into FOLDER
//
// Verdicts go to standard output, and progress to standard error.
//
// The two rules below hold for the whole program, so they have to be in this file. Each job's `run`
// has its own, and routes.stet rules out every way around them.
part routes

import cli
import io
import sockets
import ./command_line
import ./messages
import ./naming
import ./offload
import ./offload_job
import ./restore
import ./restore_job

// After Ctrl-C, removing the drafts takes a few seconds at most.
const grace = 10s

// All that's printed is the conclusion about a card whose work has ended.
claim before Console.print(printed) {
  (any messages.conclusion(findings) returned text {
    text == printed and offload.offload_card returned findings
  })
    or any messages.restore_conclusion(rebuild, _) returned text {
      text == printed and restore.restore_card returned rebuild
    }
}

// Only drafts are ever created, written to or removed.
claim before io.Folder.create_new(_, path) { naming.is_draft(path) }
claim before io.Folder.open_to_write(_, path) { naming.is_draft(path) }
claim before io.Folder.remove(_, path) { naming.is_draft(path) }
claim before io.Folder.remove_tree(_, path) { path == ".offload-drafts" }

pub fn main() -> u8 {
  // The exit code is the run's, unless the command line was wrong or asked for help.
  claim offload_job.run returned result
    or restore_job.run returned result
    or (offload_job.run never called
      and restore_job.run never called
      and cli.report returned result)

  // A run is given just what the command line says.
  claim before offload_job.run(job) { command_line.Options.offloading returned job }
  claim before restore_job.run(job) { command_line.Options.restoring returned job }

  command = command_line.read() catch e { return cli.report(e) }
  (exit_code, received) = sockets.until_signal([:int, :term, :hup], grace, () => match command {
    :offload(job) => offload_job.run(job)
    :restore(job) => restore_job.run(job)
  })

  if received is some(signal) {
    io.print_error("offload: interrupted. Run the same command again to resume.")
    Signals.exit_with_signal(signal)
  }

  exit_code
}
