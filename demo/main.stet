// Prints control heights for a day of observation, from the register at REGISTER_URL.

import benchmarks { Carried, Pace, Pacer }
import cli
import grants
import settings
import system
import time { Date }
import web

// Prints benchmarks' heights as they stand on a day.
data Options {
  observed: Date,   // the day of observation, as in 2027-01-07
  ids: List<Text>,  // the benchmarks
}

Options is cli.Cli { observed as "DATE", ids as "ID" }

type Metres = Decimal(6)
type Millimetres = Decimal(3)

fn main() -> u8 {
  options = cli.read<Options>("demo") catch e { return cli.report(e) }
  url = settings.url("REGISTER_URL") else fail settings.invalid("REGISTER_URL", "it isn't set")

  // The register may close a kept connection just as it's used, and no request is sent again.
  register = web.Client { site: web.site(url), network: web.Network { reuse: :never } }

  // One Pacer goes around all of a program's work, so that its requests share the rate.
  with Pace = Pacer.new() {
    heights = control_heights(register, options.ids, options.observed) catch e {
      // A plain `Log.line("{e}")` would cut a refusal off at 1,000 bytes.
      Log.line(system.unquoted_line("{e}"))
      return 1
    }

    for height in heights { Console.print(describe(height)) }
  }

  0
}

// The package can reach nothing but the records of the register that it's lent.
fn control_heights(register: web.Client, ids: [Text], observed: Date) -> List<Carried> {
  rule = grants.get("/benchmarks/").with_subpaths(ids.size)
  with grants.Site = grants.allow(register, [rule]) { benchmarks.heights_at(ids, observed) }
}

fn describe(carried: Carried) -> Text {
  height = Metres.units(carried.height_um)
  sigma = Millimetres.units(carried.sigma_um)
  "{carried.id}: {height} m ± {sigma} mm in {carried.realization}"
}
