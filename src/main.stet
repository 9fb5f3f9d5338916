// The command: reads a description, and prints the report.
import cli
import io
import system
import ./description
import ./ranking
import ./report
import ./statement { Problem }

// Finds the drive position and the lightest counterweight that keep a conveyor's belt from
// slipping or sagging under any loading.
data Options {
  file: cli.FileOrDash,  // the conveyor's description, or - for standard input
  tensions: Bool,        // also print the tension at each point in each load case
}

Options is cli.Cli { file as "FILE", tensions as "-t --tensions" }

const no_layout_works: u8 = 1
const bad_input: u8 = 2
const output_lost: u8 = 3

fn complain(exit_code: u8, message: Str) -> u8 {
  io.report(exit_code, "belt: {system.unquoted_line(message)}")
}

fn refuse(problem: Problem) -> u8 {
  place = if problem.line is some(line) { "line {line}: " } else { "" }
  complain(bad_input, "{place}{problem.message}")
}

fn main() -> u8 {
  // The report that's written is on the conveyor that was read, and on that conveyor's designs.
  claim before ranking.compare(compared) {
    last description.parse returned read and identical(read, compared)
  }

  claim before report.write(described, listed, _) {
    any ranking.compare(compared) returned ranked {
      identical(compared, described) and identical(ranked, listed)
    }
  }

  claim before io.write_stdout(output) {
    last report.write returned written and output == written.bytes
  }

  // Once it is written, the exit code says whether a layout works.
  claim not (io.write_stdout returned _)
    or (last ranking.compare returned ranked
      and result == if ranked[0].sizing.works() { 0 } else { 1 })

  options = cli.read<Options>("belt") catch e { return cli.report(e) }
  bytes = io.reader_or_stdin(options.file.path()).read_all() catch e {
    return complain(bad_input, "{e}")
  }

  text = bytes.utf8() else return complain(bad_input, "the description isn't UTF-8 text")
  conveyor = description.parse(text) catch problem { return refuse(problem) }
  designs = ranking.compare(conveyor) catch problem { return refuse(problem) }
  io.write_stdout(report.write(conveyor, designs, options.tensions)) catch e {
    return complain(output_lost, "the report is incomplete: {e}")
  }

  if designs[0].sizing.works() { 0 } else { no_layout_works }
}
