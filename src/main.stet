// The command. This is the only module that reads or prints anything.
import cli
import io
import system
import ./layout
import ./museum
import ./report

// Shows a museum's tour.
data Options { museum: cli.File }

Options is cli.Cli { museum as "MUSEUM" }

fn report_error(exit_code: u8, message: Str) -> u8 {
  io.report(exit_code, "reshuffle: {system.unquoted_line(message)}")
}

fn main() -> u8 {
  options = cli.read<Options>("reshuffle") catch e { return cli.report(e) }
  source = io.read(options.museum.path()) catch e { return report_error(2, "{e}") }
  site = Frozen.of(museum.parse(source)) catch e {
    return report_error(2, "{options.museum.text()}: {e.message}")
  }

  opening = layout.opening(site) catch flaw {
    message = report.describe_flaw(site.value, flaw)
    return report_error(2, "{options.museum.text()}: at opening, {message}")
  }

  io.with_stdout(print => print(report.tour(site.value, opening.playlists))) catch e {
    return report_error(3, "the output is incomplete: {e}")
  }

  0
}
