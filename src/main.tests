// Runs the real main on a simulated machine, for the tests in commands/.
import server/scenarios
import ./samples { tidy_text }

pub const ranges = "valuation: $2M to $30M step $500k\nraise: $1M to $12M step $250k\n"

pub const seed_lines = """
  team Ana: 4,500,000
  team Ben: 3,500,000
  investor Accelerator: 600,000
  nonvoting Granted options: 900,000
  pool: 500,000
  agreement Friends: $150k discount 20%
  agreement Angel: $500k discount 20% ceiling $6M
  pool-target: 10%

  """

pub const series_b_line = "later Series B: $10M at $80M pool-target 12%\n"
pub const series_c_line = "later Series C: $30M at $170M\n"

// The machine has one file, which is named `tidy`.
pub fn with_tool(scene: fn()) {
  scenarios.run(main, autostart: false, files: [("tidy", tidy_text)], scene)
}
