// The command. This is the only module that reads or prints anything.
import cli
import io
import system
import ./gallery { Gallery }
import ./layout { Layout }
import ./museum { Mistake, Museum, Seconds }
import ./network { Delay, Network, Percent }
import ./node { Silence, Timing }
import ./omission
import ./report
import ./script { Event }
import ./walker { Stride, usual_stride }

// Simulates a museum's kiosks through a script of faults and visits, and shows the resulting tour.
data Options {
  museum: cli.File,
  script: cli.FileOrDash?,
  loss: Percent = 0,  // percentage of messages that are lost
  delay: Delay = 2,  // most seconds that a message takes
  seed: Int = 1,  // decides which messages are lost or late
  silence: Silence?,  // seconds without news before a node counts as down (by default, 6 delays)
  idle: Seconds = 30,  // seconds that a session may outlast its chapters
  stride: Stride = usual_stride,  // seconds that a walker takes from one stop to the next
  until: Seconds?,  // stop at this second, and not when the kiosks settle
  quiet: Bool,  // leave out the timeline
}

Options is cli.Cli {
  museum as "MUSEUM", script as "SCRIPT", quiet as "-q --quiet"
}

// The longest that a run waits for loss to show its effect, and then for the kiosks to settle.
const patience = 3600

fn read_opening(file: cli.File) -> Layout {
  site = Frozen.of(museum.parse(io.read(file.path())) catch Mistake(e) {
    fail Mistake { message: "{file.text()}: {e.message}" }
  })

  layout.opening(site) catch flaw {
    fail Mistake { message: "{file.text()}: at opening, {report.describe_flaw(site.value, flaw)}" }
  }
}

fn read_script(site: Museum, file: cli.FileOrDash?) -> List<Event> {
  named = file else return []
  source = io.reader_or_stdin(named.path()).read_all()
  script.parse(site, source) catch e { fail Mistake { message: "{named.text()}: {e.message}" } }
}

fn run_gallery(options: Options) -> Gallery {
  opening = read_opening(options.museum)
  events = read_script(opening.museum.value, options.script)
  timing = Timing {
    silence: options.silence else (6 * options.delay),
    max_delay: options.delay,
    idle_limit: options.idle,
  }

  network = Network(opening.museum.kiosks.size + 1, options.seed, options.loss, options.delay)
  var run = Gallery(opening, timing, network, events, options.stride)
  if options.until is some(end) {
    while run.now < end { run.step() }
  } else {
    run.run_until_settled(patience)
  }

  run
}

fn report_error(exit_code: u8, message: Str) -> u8 {
  io.report(exit_code, "reshuffle: {system.unquoted_line(message)}")
}

fn main() -> u8 {
  options = cli.read<Options>("reshuffle") catch e { return cli.report(e) }
  run = run_gallery(options) catch e {
    return match e {
      Mistake(mistake) => report_error(2, mistake.message)
      io.Error(reason) => report_error(2, "{reason}")
    }
  }

  omissions = omission.find_all(run)
  timeline = if options.quiet { "" } else { report.timeline(run) }
  text = "{timeline}{report.tour(run)}\n{report.omissions(run, omissions)}" + report.walkers(run)
  io.with_stdout(print => print(text)) catch e {
    return report_error(3, "the output is incomplete: {e}")
  }

  if omissions.all(entry => run.museum.chapters[entry.chapter].is_optional) { 0 } else { 1 }
}
