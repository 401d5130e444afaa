// The command line. This is the only module that reads files or prints.
import cli
import io
import system
import ./audit
import ./billing { Terms, is_fine_enough }
import ./grid { Grid }
import ./records { District }
import ./report { Report }
import ./units { CellSide, GatherLimit, MappingError, Rate }

// Compares an irrigation district's billed acres with its watered ground.
data Options {
  parcels: cli.File,        // a CSV file with the columns parcel, paid_acres and outline
  fields: cli.File,         // a CSV file with the columns field and outline
  transfers: cli.File?,     // a CSV file with the columns from, to, acres and status
  farms: cli.File?,         // a CSV file with the columns farm and parcel
  error: MappingError,      // the mapping error: narrower patches are never charged
  rate: Rate,               // the charge for one acre
  cell: CellSide = 1,       // the side of a grid cell
  gather: GatherLimit = 0,  // move a farm's charges below this to its largest share, if they fit
} where is_fine_enough(cell, error), "a --cell above 1 must be at most half of --error"

Options is cli.Cli {
  parcels as "PARCELS",
  fields as "FIELDS",
  error as "--error FEET",
  rate as "--rate DOLLARS",
  cell as "--cell FEET",
  gather as "--gather DOLLARS"
}

type Failure = bad_records(Text) | unreadable(Text) | output_lost(Text)

table exit_code(failure: Failure) -> u8 {
  :bad_records(_) => 1
  :unreadable(_)  => 2
  :output_lost(_) => 3
}

fn load<T: Owned>(file: cli.File, parse: fn(Str) -> T fails records.Mistake) -> T {
  text = io.read_text(file.path()) catch e { fail Failure.unreadable("{file.text()}: {e.reason}") }
  parse(text) catch e {
    fail Failure.bad_records("{file.text()}: line {e.line}: {e.message}")
  }
}

fn load_district(options: Options, grid: Grid) -> District {
  parcels = load(options.parcels, text => records.read_parcels(text, grid))
  fields = load(options.fields, text => records.read_fields(text, grid))
  transfers =
    options.transfers.map(file => load(file, text => records.read_transfers(text, parcels))) else []
  farms = options.farms.map(file => load(file, text => records.read_farms(text, parcels)))
  District { parcels, fields, transfers, farms }
}

fn run(options: Options) {
  terms =
    Terms(side: options.cell, error: options.error, rate: options.rate, gather: options.gather)
  district = load_district(options, terms.grid())
  findings = audit.run(district, terms) catch overdrawn {
    name = district.parcels[overdrawn.parcel].name
    fail Failure.bad_records(
      "approved transfers overdraw parcel \"{name}\" by {overdrawn.shortfall} acres"
    )
  }

  io.write_stdout(Report { district, audit: findings, terms }.text()) catch e {
    fail Failure.output_lost("the report is incomplete: {e.reason}")
  }
}

fn main() -> u8 {
  options = cli.read<Options>("acres", reject_repeats: true) catch e { return cli.report(e) }
  run(options) catch failure {
    message = match failure {
      :bad_records(text) | :unreadable(text) | :output_lost(text) => text
    }

    return io.report(exit_code(failure), "acres: {system.unquoted_line(message)}")
  }

  0
}
