// calslice [FILE] --from DATE --to DATE --zone NAME [--client ADDRESS]... [--preview]
//   [--hide TEXT]... [--hide-at WHEN]... [--mark-moves]
import cli
import io
import system
import time { Date }
import tzdata
import zone
import ./content { Problem }
import ./hiding { Hiding, Phrase, UnknownStarts }
import ./privacy { Client }
import ./slicer { Edits, Slicer }
import ./time_zone { TimeZone }
import ./when { When }

// Prints the part of an iCalendar export that lies between two dates. Every event becomes an
// unnamed busy block, unless the client takes part in it and it isn't labeled private.
data Options {
  file: cli.FileOrDash?,       // the export (default: standard input)
  from: Date,                  // the first day to share, as YYYY-MM-DD
  to: Date,                    // the last day to share
  clients: List<Client>,       // the client's address, or @domain for all who have one there
  zone: Text,                  // your time zone, such as Europe/Berlin
  preview: Bool,               // print an agenda of the slice instead, for you alone
  hide: List<Phrase>,          // make private what has this in its title or details, in any case
  hide_at: List<cli.AnyText>,  // make private what starts then in the preview, or on that date
  mark_moves: Bool,            // add "(moved from DATE)" to a title if the meeting changed its day
} where not to.is_before(from), "--to is before --from"

Options is cli.Cli {
  file as "FILE",
  from as "--from DATE",
  to as "--to DATE",
  clients as "--client ADDRESS",
  zone as "--zone NAME",
  hide as "--hide TEXT",
  hide_at as "--hide-at WHEN"
}

fn main() -> u8 {
  options = cli.read<Options>("calslice") catch e { return cli.report(e) }

  // In another zone, the edges of a wider window could be in years that iCalendar can't write.
  if options.from.year < 1 or options.to.year > 9998 {
    return report(2, "dates must be in the years 1 to 9998")
  }

  var hiding = Hiding { phrases: options.hide }
  for argument in options.hide_at {
    start = When.parse(argument.text()) else return report(
      2,
      "--hide-at \"{argument.text()}\" isn't like 2027-03-08 or 2027-03-08T09:00",
    )

    hiding.starts.add(start)
  }

  print_slice(options, hiding) catch e {
    return match e {
      Problem(problem) => report(1, "line {problem.line}: {problem.message}")
      zone.UnknownZone(unknown) => report(2, "unknown time zone \"{unknown.setting}\"")
      UnknownStarts(unknown) => {
        quoted = unknown.starts.map(start => "\"{start.text()}\"").join(" or ")
        report(2, "--hide-at: nothing in the preview starts at {quoted}")
      }
      io.Error(failure) => report(2, "{failure}")
    }
  }

  0
}

// A slice is the same on every machine, so this may read no setting and no clock.
fn print_slice(options: Options, hiding: Hiding) uses files.read, Stdin, Stdout {
  // Nothing is printed unless the whole export was understood.
  claim before io.with_stdout(_) { Slicer.slice returned _ or Slicer.preview returned _ }
  spec wanted = Edits { hiding, marks_moves: options.mark_moves }
  claim if succeeds and not options.preview {
    any Slicer.slice(_, asked) returned slice { asked == wanted and io.printed() == slice.bytes }
  }

  claim if succeeds and options.preview {
    any Slicer.preview(_, asked) returned agenda {
      asked == wanted and io.printed() == agenda.bytes
    }
  }

  // The slice is for the dates and the clients that were asked for.
  claim before Slicer.new(from, to, _, clients) {
    from == options.from and to == options.to and clients == options.clients
  }

  var slicer = Slicer(options.from, options.to, home_zone(options.zone), options.clients)
  io.reader_or_stdin(options.file?.path()).each_line(line => slicer.add_line(line))
  edits = Edits { hiding, marks_moves: options.mark_moves }
  output = if options.preview { slicer.preview(edits) } else { slicer.slice(edits) }
  io.with_stdout(print => print(output))
}

fn home_zone(name: Str) -> TimeZone {
  TimeZone(tzdata.load(name) else fail zone.UnknownZone { setting: name })
}

fn report(exit_code: u8, message: Str) -> u8 {
  io.report(exit_code, "calslice: {system.unquoted_line(message)}")
}
