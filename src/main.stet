// premiums LIST [--out FOLDER] [--replace] [--by-plan] [--feature COLUMN]...
//   [--premium FEATURE=AMOUNT]...
import cli
import io
import system
import ./apartments
import ./columns
import ./export
import ./fixed_premiums
import ./infer
import ./output
import ./report
import ./sales_system
import ./sheet

// Whatever is saved gives the sales system every price in the list that was read.
claim before output.save(_, _, files, _) {
  last sheet.parse returned parsed and sales_system.load(files).is_right_for(parsed.list)
}

// Whatever is saved has each --premium at exactly the amount that was typed, for every plan.
claim before output.save(_, _, files, _) {
  any cli.read<Options>(_, _, _, _, _) returned options {
    every typed in options.premiums {
      typed.cut_last('=') is (name, some(number))
        and parsed_int(number) is some(amount)
        and sales_system.load(files).charges_exactly(columns.normalized(name), amount * 100)
    }
  }
}

// The file that's kept out of harm's way is the one that was read.
claim before output.save(input, _, _, _) { io.read(input) returned _ }

claim never uses files except [files.read, output.save]

// Recasts a list of apartment prices as base prices, floor bands, feature premiums and overrides.
data Options {
  list: cli.File,        // a CSV file with the columns unit, floor, plan and price
  out: cli.File?,        // write the tables, overrides and report to this folder
  replace: Bool,         // replace the results that are in that folder
  by_plan: Bool,         // let a plan have its own floor bands and feature premiums
  features: List<Text>,  // read this column as a feature too
  premiums: List<Text>,  // give this feature exactly this premium
} where out is not none or not replace, "--replace needs --out"

Options is cli.Cli {
  list as "LIST",
  out as "-o --out FOLDER",
  features as "--feature COLUMN",
  premiums as "--premium FEATURE=AMOUNT"
}

const bad_list: u8 = 1
const bad_command: u8 = 2
const not_written: u8 = 3

fn complain(exit_code: u8, message: Str) -> u8 {
  io.report(exit_code, "premiums: {system.unquoted_line(message)}")
}

fn main() -> u8 {
  options = cli.read<Options>("premiums") catch e { return cli.report(e) }
  if options.features.first_where(heading => not columns.can_be_feature(heading)) is some(heading) {
    return complain(
      bad_command,
      "--feature {heading}: that column says what's sold, so it can't be a feature",
    )
  }

  fixed = fixed_premiums.parse(options.premiums) catch e { return complain(bad_command, e.problem) }
  bytes = io.read(options.list.path()) catch e { return complain(bad_command, "{e}") }
  text = bytes.utf8()
    else return complain(bad_list, "{options.list.text()}: it has to be saved as CSV in UTF-8")

  parsed = sheet.parse(text, options.features) catch e {
    for problem in e.problems { _ = complain(bad_list, "{options.list.text()}: {problem}") }
    return bad_list
  }

  fixed_premiums.check(fixed, apartments.for_sale(parsed.list)) catch e {
    return complain(bad_command, e.problem)
  }

  pricing = infer.recast(parsed.list, options.by_plan, fixed)
  account = report.write(parsed, pricing)
  if options.out is some(folder) {
    files = export.files(parsed.list, pricing, account, has_plans: options.by_plan)
    output.save(options.list.path(), folder.path(), files, options.replace) catch e {
      return complain(not_written, "can't save to {folder.text()}: {e}")
    }
  }

  io.write_stdout(account) catch e {
    return complain(not_written, "the report was cut short: {e}")
  }

  0
}
